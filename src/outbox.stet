// The notices that the pager hasn't accepted yet. They're kept by their link's name, and apart from
// its probing, so that they can outlast it.
import tasks
import ./config { Site }
import ./maintenance { Window }
import ./notice { Notice }

pub shared port Outboxes = Mailroom {
  reload,
  add,
  next_to_start,
  advance,
  windows,
  count_removed,
  backlogs,
}

// Woken when an outbox needs a task to deliver from it.
pub const needs_sender = tasks.Notify.new()

// A notice stays first in its outbox until the pager has accepted it.
type Outbox { windows: List<Window>, notices: Deque<Notice> = Deque() }

// An outbox has one sender just while it has notices. `to_start` has the first notice of each one
// whose sender hasn't begun.
pub type Mailroom { outboxes: Map<Text, Outbox> = Map(), to_start: Deque<Notice> = Deque() }

spec fn Mailroom.waiting(self, name: Str) -> [Notice] {
  if @outboxes.get(name) is some(outbox) { outbox.notices.map(notice => notice) } else { [] }
}

pub fn Mailroom.new(sites: [Site]) -> Mailroom {
  var mailroom = Mailroom {}
  mailroom.reload(sites)
  mailroom
}

// Gives each site an outbox with its windows. Any other stays as it is, if it still has notices.
fn Mailroom.reload(edit self, sites: [Site]) {
  // No notice is lost, repeated or reordered, and no sender is started again.
  claim every name: Text { @waiting(name) == (old self).waiting(name) }
  claim identical(@to_start, old @to_start)

  // The new file's windows hold a link's notices, or if it's not there, the ones that it had.
  claim every site in sites { @outboxes.has(site.name) }
  claim every name, outbox in @outboxes {
    if any site in sites { site.name == name } {
      any site in sites { site.name == name and site.windows == outbox.windows }
    } else {
      (old @outboxes).get(name) is some(had) and had.windows == outbox.windows
    }
  }

  var outboxes = Map<Text, Outbox>()
  for site in sites {
    invariant every _, fresh in outboxes { fresh.notices.is_empty() }

    outboxes[site.name] = Outbox { windows: site.windows }
  }

  for name, outbox in @outboxes {
    invariant every key, made in outboxes {
      if not _rest.has(key) and @outboxes.get(key) is some(had) {
        made.notices == had.notices
      } else {
        made.notices.is_empty()
      }
    }

    invariant every key, had in @outboxes {
      _rest.has(key) or had.notices.is_empty() or outboxes.has(key)
    }

    if outbox.notices.is_empty() { continue }
    outboxes.get_or_insert(name, Outbox { windows: outbox.windows }).notices = outbox.notices
  }

  @outboxes = outboxes
}

fn Mailroom.add(edit self, notice: Notice) {
  claim every name: Text {
    @waiting(name)
      == if name == notice.link {
        (old self).waiting(name) + [notice]
      } else {
        (old self).waiting(name)
      }
  }

  edit outbox = @outboxes.get(notice.link) else panic("a link that's watched has an outbox")
  outbox.notices.push_back(notice)
  if outbox.notices.size == 1 {
    @to_start.push_back(notice)
    needs_sender.wake_all()
  }
}

fn Mailroom.next_to_start(edit self) -> Notice? { @to_start.pop_front() }

// Removes a link's first notice, which the pager has accepted, and returns its next.
fn Mailroom.advance(edit self, name: Str) -> Notice? {
  claim if not (old self).waiting(name).is_empty() {
    @waiting(name) == (old self).waiting(name)[1..]
  }

  claim every other: Text {
    other == name or @waiting(other) == (old self).waiting(other)
  }

  claim result == @waiting(name).first()

  edit outbox = @outboxes.get(name) else panic("an outbox stays while it has notices")
  _ = outbox.notices.pop_front()
  copy (try outbox.notices.first())
}

// Returns the windows that hold a link's notices.
fn Mailroom.windows(self, name: Str) -> List<Window> {
  claim @outboxes.get(name) is some(outbox) and result == outbox.windows

  (@outboxes.get(name) else panic("an outbox stays while it has notices")).windows
}

// Counts the links that have notices, and aren't among `sites`.
fn Mailroom.count_removed(self, sites: [Site]) -> Size {
  names = Set.of(sites.map(site => site.name))
  @outboxes.count((name, outbox) => not outbox.notices.is_empty() and not names.has(name))
}

// Returns each link's notices, in the file's order, and then those of links that were removed.
fn Mailroom.backlogs(self) -> List<List<Notice>> {
  @outboxes.map((_, outbox) => outbox.notices.map(notice => notice))
}
