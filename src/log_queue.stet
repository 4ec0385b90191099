// The log lines that standard error hasn't taken yet. Nothing here writes or waits.

pub type Limit = Int where it > 0

// Each item of `waiting` is a line, or what's left of it, behind the count of any that were dropped
// just before it. `dropped` counts those since the last item.
pub type LogQueue { limit: Limit, waiting: Deque<List<u8>> = Deque(), dropped: Int = 0 }
  // A count is never left behind, and an item is never empty, which would look like a stall.
  claim @dropped >= 0 and if @dropped > 0 { @waiting.size > 0 }
  claim every item in @waiting { item.size > 0 }

// All that standard error would get from now on, if nothing more were logged.
pub spec fn LogQueue.owed(self) -> [u8] {
  joined(@waiting.into_list()) + count_line(@dropped).bytes
}

spec fn joined(items: [List<u8>]) -> [u8] { items.flat_map(item => item) }

proof fn starts_with_first(items: [List<u8>]) {
  require items.size > 0
  claim joined(items) == items[0] + joined(items[1..])
}

pub fn LogQueue.new(limit: Limit) -> LogQueue {
  claim result.owed().is_empty() and result.limit == limit

  LogQueue { limit }
}

pub fn LogQueue.is_empty(self) -> Bool {
  claim result == @owed().is_empty()

  @waiting.is_empty()
}

// Adds the line, or drops it if too many are waiting.
pub fn LogQueue.add(edit self, line: Str) {
  claim if old @waiting.size < @limit {
    @owed() == (old self).owed() + line.bytes + ['\n'] and @waiting.size <= @limit
  } else {
    @waiting == old @waiting and @dropped == old @dropped + 1
  }

  if @waiting.size < @limit { @keep(line) } else { @dropped += 1 }
}

// Adds the line, however many are waiting.
pub fn LogQueue.keep(edit self, line: Str) {
  claim @owed() == (old self).owed() + line.bytes + ['\n']

  @waiting.push_back(concat([count_line(@dropped), line, "\n"]))
  @dropped = 0
}

// Returns the bytes to write next. That's one item, so that a pipe takes it whole or not at all.
pub fn LogQueue.next(self) -> [u8]? {
  claim match result {
    none => @owed().is_empty()
    some(bytes) => bytes.size > 0 and @owed().starts_with(bytes)
  }

  if not @waiting.is_empty() {
    proof starts_with_first(@waiting.into_list())
  }

  @waiting.first()
}

// Forgets the first `count` of those bytes, which have been written.
pub fn LogQueue.advance(edit self, count: Size) {
  require @next() is some(bytes) and count <= bytes.size
  claim @owed() == (old self).owed()[count..]

  spec items = @waiting.into_list()
  proof starts_with_first(items)
  @waiting[0].remove_range(0, count)
  prove @waiting.into_list()[1..] == items[1..]
  if @waiting[0].is_empty() { @waiting.pop_front() }

  // The count doesn't wait for another line, which might be a long time coming.
  if @waiting.is_empty() and @dropped > 0 {
    @waiting.push_back(copy count_line(@dropped).bytes)
    @dropped = 0
  }
}

fn count_line(dropped: Int) -> Text {
  if dropped > 0 { "log lines dropped: {dropped}\n" } else { "" }
}
