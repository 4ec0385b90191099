// linkwatch [--check] CONFIG
//
// Watches the links to branch sites, and pages the team when one goes down or comes back.
// PAGER_URL says where the paging service is, and PAGER_TOKEN is its token. SIGUSR1 makes it read
// CONFIG again.

// A panic in one link's task would end the watch of them all, and lose their unsent notices.
must only panic explicitly

import cli
import client
import io
import sockets
import tasks
import ./error_stream { ErrorStream, StandardError }
import ./health
import ./log
import ./notice { Notice }
import ./open_files
import ./options { Options, read_config }
import ./outbox { Mailroom, Outboxes }
import ./pager
import ./reload
import ./roster { Links, Roster }
import ./watch

// Only probes and posts reach other machines, but Stet counts the log's writes as the network too.
// That takes two claims. The first names all who use the network, but would let the log connect.
// The second says who may connect, listen or look up a host, but lets anyone use what's open.
claim never uses network except [health.ask, pager.Pager.post, StandardError.write]
claim never uses network except [health.ask, pager.Pager.post, network.io]

// The claims on these functions cover the whole program, since there's no way round them.
claim never uses pager.Pager.post except [pager.Pager.deliver]
claim never uses pager.Pager.deliver except [watch.send_from, watch.send_backlog]

// Outside `run` there's no queue, so these would hold up every task until standard error is read.
claim never uses Log except [run, StandardError.write]
claim never uses Stderr except [StandardError.write]

// A stop that took longer than this would be killed by its signal, with nothing listed. So it has
// the whole of the last try, and as long again to drop the probes and list what's unsent.
const stop_grace = watch.last_try_timeout * 2

fn main() -> u8 {
  with ErrorStream = StandardError.open() { run_with_log() }
}

// A scene's standard error can't stall, so some tests begin here, with a fake one.
fn run_with_log() -> u8 {
  // SIGUSR1 would kill the program if it weren't caught from first to last. So this quits, and
  // doesn't return, since Stet may go on to wait for a stalled log.
  sockets.receive_signals([:usr1], signals => {
    with log.Unwritten = log.Writer.new(), Log = log.Queued {} {
      tasks.quit(log.flush_during(() => run(signals)))
    }
  })
}

fn run(signals: sockets.SignalQueue) -> u8 {
  options = cli.read<Options>("linkwatch") catch e { return cli.report(e) }
  loaded = read_config() catch e { return io.report(2, "linkwatch: {e}") }
  setup = loaded.check() catch e { return io.report(2, "linkwatch: {e}") }
  if options.check {
    Console.print("ok: links {loaded.file.links.size}, windows {loaded.file.windows.size}")
    return 0
  }

  paging = pager.from_env() catch e { return io.report(2, "linkwatch: {e}") }
  open_files.check(setup, paging) catch e { return io.report(2, "linkwatch: {e}") }

  Log.line("links to watch: {setup.sites.size}")

  (exit_code, _) = sockets.until_signal([:int, :term, :hup], stop_grace, () => {
    // The client would log each probe that fails, where the watch logs none once its link is down.
    with Http = client.new_pool(quiet: true), Outboxes = Mailroom.new(setup.sites) {
      with Links = Roster.new(setup, Clock.now(), Clock.monotonic()) {
        _ = tasks.all(() => watch.run(paging), () => reload.at_each_signal(signals, paging))
      }

      // Another Ctrl-C would kill the program before it had said what's unsent.
      sockets.ignore_signals([:int], () => report_unsent(watch.last_try(paging)))
    }
  })

  exit_code
}

// Lists the notices, and returns the exit code.
fn report_unsent(unsent: [Notice]) -> u8 {
  for notice in unsent {
    log.keep("the pager may not know that {notice.link} was {notice.state.name} at {notice.at}")
  }

  if unsent.is_empty() { 0 } else { 1 }
}
