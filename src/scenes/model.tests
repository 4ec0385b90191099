// The whole program against a model, over generated outages, windows and failures of the pager.
import server/scenarios { Peers, checkpoint, set_peer, wait }
import ../main { scene }
import ./draft { Draft, window }
import ./fakes { Health, Services }

with scenarios
with Peers = Services {}

// How things stand for one round of probes. Round n begins just before second 10 n.
data SiteRound { is_up: Bool, fault: Health, is_maintenance: Bool }
data Round { sites: [SiteRound; 2], pager: Health }
type Rounds = List<Round> where 1 <= it.size <= 20

fn round_start(n: Int) -> Duration { 10s * n - 500ms }

fn round_at(time: Duration) -> Int { (time + 500ms).seconds() / 10 }

fn SiteRound.health(self) -> Health {
  if @is_up { :well } else { @fault }
}

// Returns the round and state of each notice that the spec calls for. link.tests has a model of the
// decay. Here a penalty either lasts for good, so that a third switch suppresses, or is gone by the
// next round.
fn expected_notices(rounds: [SiteRound], penalties_last: Bool) -> List<(Int, Bool)> {
  var notices = List<(Int, Bool)>(), switches = 0
  for n, round in rounds {
    if round.is_maintenance { continue }
    is_up = round.health() == :well
    window_ended = n > 0 and rounds[n - 1].is_maintenance
    if n > 0 and not window_ended and is_up != (rounds[n - 1].health() == :well) { switches += 1 }

    is_quiet = penalties_last and switches >= 3
    differs = notices.last().map(last => last.1) != is_up
    if (window_ended and not is_up) or (differs and not is_quiet) { notices.push((n, is_up)) }
  }

  notices
}

test "whatever the sites and the pager do, the team hears what the model says, and never in a window" (
  story: Rounds,
  penalties_last: Bool,
) {
  // In the end the windows are over and the pager works, so everything can be delivered.
  var ending = Round { ..story[story.size - 1], pager: :well }
  for edit site in ending.sites { site.is_maintenance = false }
  rounds = story + [ending]
  names: List<Text> = ["leeds", "york"]

  scene(() => {
    start = Clock.now()
    since = checkpoint()
    var windows = List<Text>()
    for n, round in reverse rounds {
      for at, name in names {
        if round.sites[at].is_maintenance {
          windows.push(window(round_start(n), round_start(n + 1), name))
        }
      }
    }

    draft = Draft { names, windows, half_life: if penalties_last { 1000h } else { 1s } }
    for n, round in rounds {
      set_peer("pager", round.pager.response, optional: true)
      for at, name in names {
        set_peer(name, round.sites[at].health().response, optional: true)
      }

      if n == 0 { _ = draft.launch() }
      wait(start + round_start(n + 1) - 500ms - Clock.now())
    }

    wait(75s)
    for at, name in names {
      heard = Peers.notices
        .filter(notice => notice.link == name)
        .map(notice => { (round_at(notice.at - start), notice.state == :up) })

      expect heard == expected_notices(rounds.map(round => round.sites[at]), penalties_last)

      // A post that leaves just before a window may still be on its way, for a few milliseconds.
      for post in since.outgoing_calls("POST").filter(call => call.contains(name)) {
        arrived = Duration.from_ms(post.at - since.since)
        expect [arrived - 5ms, arrived].any(time => {
          rounds.get(round_at(time)) is not some(round) or not round.sites[at].is_maintenance
        })
      }
    }
  })
}
