// Returns what a standard error with room for this many bytes would get.
fn LogQueue.write(edit self, room: Int = 1_000_000) -> Text {
  var written = List<u8>()
  while written.size < room and @next() is some(bytes) {
    count = min(bytes.size, room - written.size)
    written.extend(bytes[..count])
    @advance(count)
  }

  written.utf8_lossy()
}

fn queue_of(limit: Limit, lines: Str) -> LogQueue {
  var queue = LogQueue.new(limit)
  for line in lines.words() { queue.add(line) }
  queue
}

test "lines past the limit are dropped, and counted without waiting for another" {
  var queue = queue_of(2, "a b c d e")
  expect queue.write() == "a\nb\nlog lines dropped: 3\n"
  queue.add("f")
  expect queue.write() == "f\n" and queue.is_empty()
}

test "each count stands where its lines would have been, and takes no line's room" {
  var queue = queue_of(2, "a b c")
  expect queue.write(2) == "a\n"
  for line in "d e f".words() { queue.add(line) }
  expect queue.write() == "b\nlog lines dropped: 1\nd\nlog lines dropped: 2\n"
}

test "a line that's partly written is still waiting" {
  var queue = queue_of(1, "leeds")
  expect queue.write(5) == "leeds"
  queue.add("york")
  expect queue.write() == "\nlog lines dropped: 1\n"
}

test "a line that's kept goes past the limit, after the count" {
  var queue = queue_of(1, "a b")
  queue.keep("c")
  queue.keep("d")
  expect queue.write() == "a\nlog lines dropped: 1\nc\nd\n"
}

type SmallLimit = Int where 1 <= it <= 4
type Room = Int where 0 <= it <= 30
type Step = add | keep | write(Room)

test "whenever it's written, each line comes out once, in order, or is counted in its place" (
  limit: SmallLimit,
  steps: List<Step>,
) {
  var queue = LogQueue.new(limit), is_kept = List<Bool>(), output = ""
  for step in steps {
    match step {
      :add => queue.add("{is_kept.size}")
      :keep => queue.keep("{is_kept.size}")
      :write(room) => output.add(queue.write(room))
    }

    if step is :add | :keep { is_kept.push(step is :keep) }
  }

  output.add(queue.write())
  var accounted = 0
  for line in output.lines() {
    if line.strip_prefix("log lines dropped: ")?.to_int() is some(count) {
      expect count > 0 and not is_kept[accounted..accounted + count].has(true)
      accounted += count
    } else {
      expect line == "{accounted}"
      accounted += 1
    }
  }

  expect accounted == is_kept.size
}
