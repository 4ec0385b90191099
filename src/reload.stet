// Reads the file again at each SIGUSR1, while the watch goes on.
import sockets
import ./open_files
import ./outbox { Outboxes }
import ./pager { Pager }
import ./reread
import ./roster { Links }
import ./stop

// Runs until it's canceled. A signal that comes during a reload is queued, and gets another.
pub fn at_each_signal(signals: sockets.SignalQueue, pager: Pager) {
  while signals.next() is not none {
    reload(pager) catch e {
      if not stop.is_due() { Log.line("reload refused: {e}") }
    }
  }
}

fn reload(pager: Pager) {
  // A file that's refused changes nothing. Any other goes to both the outboxes and the roster.
  claim if fails { Outboxes.reload never called and Links.reload never called }
  claim Outboxes.reload.calls.size == Links.reload.calls.size
  claim before Links.reload(taken, _, _) {
    last reread.load returned some(loaded)
      and identical(taken, loaded)
      and open_files.check returned _
      and last Outboxes.reload(sites) returned _
      and sites == taken.sites
  }

  config = reread.load() else return
  if stop.is_due() { return }

  // Nothing waits from here on, so the whole file takes effect together.
  open_files.check(config, pager, removed: Outboxes.count_removed(config.sites))
  Outboxes.reload(config.sites)
  changes = Links.reload(config, Clock.now(), Clock.monotonic())
  Log.line("reloaded: {changes.added} added, {changes.removed} removed, {changes.kept} kept")
}
