// The log lines that standard error hasn't taken yet. Nothing here writes or waits.

pub type Limit = Int where it > 0

// Each item of `waiting` is a line, or what's left of it, behind the count of any that were dropped
// just before it. `dropped` counts those since the last item.
pub type LogQueue { limit: Limit, waiting: Deque<List<u8>> = Deque(), dropped: Int = 0 }

pub fn LogQueue.new(limit: Limit) -> LogQueue { LogQueue { limit } }

pub fn LogQueue.is_empty(self) -> Bool { @waiting.is_empty() }

// Adds the line, or drops it if too many are waiting.
pub fn LogQueue.add(edit self, line: Str) {
  if @waiting.size < @limit { @keep(line) } else { @dropped += 1 }
}

// Adds the line, however many are waiting.
pub fn LogQueue.keep(edit self, line: Str) {
  @waiting.push_back(concat([count_line(@dropped), line, "\n"]))
  @dropped = 0
}

// Returns the bytes to write next. That's one item, so that a pipe takes it whole or not at all.
pub fn LogQueue.next(self) -> [u8]? { @waiting.first() }

// Forgets the first `count` of those bytes, which have been written.
pub fn LogQueue.advance(edit self, count: Size) {
  edit first = @waiting.first() else return
  first.remove_range(0, count)
  if first.is_empty() { @waiting.pop_front() }

  // The count doesn't wait for another line, which might be a long time coming.
  if @waiting.is_empty() and @dropped > 0 {
    @waiting.push_back(copy count_line(@dropped).bytes)
    @dropped = 0
  }
}

fn count_line(dropped: Int) -> Text {
  if dropped > 0 { "log lines dropped: {dropped}\n" } else { "" }
}
