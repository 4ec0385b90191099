// Why the watcher won't start, or won't take a file at a reload, in words for its operator. The
// cause may be in the file, the pager's settings or the limit on open files.
pub data Refusal { reason: LogLine }

pub Refusal is Shown {
  fn text(self) -> LogLine { @reason }
}
