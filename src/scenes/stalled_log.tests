// Whatever standard error does, the watch goes on and a stop finishes.
import server/scenarios { Peers, set_peer, wait }
import ../error_stream { ErrorStream }
import ../main { scene_with_fake_log }
import ./draft { Draft }
import ./fakes { FakeStream, Reader, Services, logged }
import ./watcher { StopSignal }

with scenarios
with Peers = Services {}, ErrorStream = FakeStream {}

type Readers = List<Reader> where 1 <= it.size <= 8

test "whatever standard error does, links are paged on time, and its lines come out in the end" (
  readers: Readers,
) {
  scene_with_fake_log(() => {
    names: List<Text> = ["leeds", "york"]
    draft = Draft { names, half_life: 1s }  // so that they're never suppressed
    var lines: List<Text> = ["links to watch: 2"]
    for round, reader in readers {
      ErrorStream.reader = reader
      is_up = round % 2 == 0
      for name in names {
        set_peer(name, if is_up { :ok } else { :status(503) })
      }

      if round == 0 { _ = draft.launch() }

      wait(5.5s)
      expect Peers.notices.size == 2 * (round + 1)
      wait(4s)
      lines.append(names.map(name => "\"{name}\" is {if is_up { "up" } else { "down" }}"))
      if reader is :reading | :trickling { expect logged() == lines }
      wait(if round == 0 { 400ms } else { 500ms })
    }
  })
}

type ExitMs = Int where 0 <= it <= 4900

test "a stalled log adds 5 s to a stop at most, and gets the last lines if it flows by then" (
  has_unsent: Bool,
  flows_after: ExitMs?,
  signal: StopSignal,
  is_signaled_again: Bool,
) {
  scene_with_fake_log(() => {
    ErrorStream.reader = :stalled
    if has_unsent { set_peer("pager", :stall) }
    watcher = Draft { names: ["leeds"] }.start()
    watcher.signal(signal.kind)
    if has_unsent { wait(5s) }

    wait(Duration.from_ms(flows_after else 4900))
    if is_signaled_again { watcher.signal(signal.kind) }
    if flows_after is not none { ErrorStream.reader = :reading }
    expect watcher.wait_for_exit(200ms) == if has_unsent { 1 } else { 0 }

    var lines: List<Text> = ["links to watch: 1", `"leeds" is up`]
    if has_unsent { lines.push("the pager may not know that leeds was up") }
    expect logged() == if flows_after is none { [] } else { lines }
  })
}

test "a reader that has gone adds nothing to a stop" {
  scene_with_fake_log(() => {
    ErrorStream.reader = :gone
    watcher = Draft { names: ["leeds"] }.start()
    watcher.signal(:term)
    expect watcher.wait_for_exit(100ms) == 0
  })
}

test "the reason for not starting waits for a stalled log too" {
  scene_with_fake_log(() => {
    ErrorStream.reader = :stalled
    watcher = Draft { names: ["leeds", "leeds"] }.launch()
    wait(4s)
    ErrorStream.reader = :reading
    expect watcher.wait_for_exit(100ms) == 2
    expect logged() == ["linkwatch: two links are named leeds"]
  })
}
