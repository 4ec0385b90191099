import system { FakeDisk }
import web
import ./health
import ./link { Link, Probe }

const example = """
  \{
    "probe": \{"interval": "30s"},
    "damping": \{"penalty": 1000, "half_life": "15m", "suppress_above": 2000, "resume_below": 750},
    "links": [
      \{"name": "leeds", "url": "http://leeds.example/health"},
      \{"name": "york", "url": "https://york.example/health"}
    ],
    "windows": [
      \{"start": "2027-03-01T01:00:00Z", "end": "2027-03-01T02:00:00Z", "links": ["york"]},
      \{"start": "2027-03-02T01:00:00+01:00", "end": "2027-03-02T03:00:00+01:00"}
    ]
  }
  """

with Fs, Disk, FileInfo, FileControl = FakeDisk.new()

fn load(text: Str) -> Config {
  Fs.files["links.json"] = copy text.bytes
  settings.load(() => read("links.json").allow_urls(() => {})).check()
}

// Returns the complaint about the example with one part of it replaced.
fn complaint(part: Str, replacement: Str) -> Text {
  _ = load(example.replace(part, replacement)) catch e { return "{e}" }
  "accepted"
}

test "the numbers are read, and a timeout that's left out is 3 s" {
  config = load(example)
  expect config.interval == 30s and config.timeout == 3s
  expect config.policy
    == Policy { penalty: 1000, half_life: 15m, suppress_above: 2000, resume_below: 750 }
}

test "a window is for the links that it names, or else for all" {
  sites = load(example).sites
  expect sites.map(site => site.name) == ["leeds", "york"]
  expect sites[0].windows.map(window => "{window.end}") == ["2027-03-02T02:00:00.000Z"]
  expect sites[1].windows.map(window => window.end - window.start) == [1h, 2h]
}

test "a timeout that's given is used" {
  expect load(example.replace(`"30s"`, `"30s", "timeout": "7s"`)).timeout == 7s
}

test "down_after is 1 if it's left out, and may be any whole number from 1" {
  expect load(example).down_after == 1
  count = each(1, 3, 1000, Int.max_value())
  expect load(example.replace(`"30s"`, `"30s", "down_after": ` + "{count}")).down_after == count
}

test "any other down_after is refused by name" {
  value = each("0", "-1", "2.5", `"3"`, "null", "true", "[3]", "1e400", "99999999999999999999")
  expect complaint(`"30s"`, `"30s", "down_after": ` + value).contains("down_after")
}

test "a window may name several links, and a link may have many windows" {
  extra =
    `{"start": "2027-03-03T01:00:00Z", "end": "2027-03-03T04:00:00Z", "links": ["york", "leeds"]}`
  sites = load(example.replace(`"windows": [`, `"windows": [` + extra + ",")).sites
  expect sites[0].windows.map(window => window.end - window.start) == [2h, 3h]
  expect sites[1].windows.map(window => window.end - window.start) == [1h, 2h, 3h]
}

test "numbers that can't work are refused" {
  expect complaint("750", each("2000", "2001")).contains("resume_below must be less")
  expect complaint(each("750", "1000"), each("0", "-1")).contains("must be more than 0")
  expect complaint("15m", each("0s", "-1m", "15", "soon")).contains("damping.half_life")
  expect complaint("30s", "0s").contains("probe.interval")
  expect complaint(`"30s"`, `"30s", "timeout": "0s"`).contains("probe.timeout")
}

test "whatever damping numbers are accepted, a steady link's first outage is paged" (
  penalty: Points,
  upper: Points,
  lower: Points,
) {
  numbers = `"penalty": 1000, "half_life": "15m", "suppress_above": 2000, "resume_below": 750`
  drawn = "\"penalty\": {penalty}, \"half_life\": \"15m\", \"suppress_above\": {upper}, \"resume_below\": {lower}"
  config = load(example.replace(numbers, drawn)) catch _ {
    expect penalty >= upper or lower >= upper
    return
  }

  var steady = Link.new([], Clock.now())
  good = Probe { state: :up, finished: Clock.now(), tick: Clock.monotonic() }
  expect steady.observe(good, config.policy, 1) == :first_probe
  expect steady.observe(Probe { ..good, state: :down }, config.policy, 1) == :switched
}

test "a mistake in a link or a window is refused" {
  expect complaint(`"leeds"`, `"york"`) == "two links are named york"
  expect complaint(`"leeds"`, `" "`).contains("can't be blank")
  expect complaint("http://", "ftp://").contains("the url of leeds")
  expect complaint(`["york"]`, `["yrok"]`).contains("names yrok, which isn't a link")
  expect complaint(`["york"]`, "[]").contains("an empty list of links")
  expect complaint("T02:00", each("T01:00", "T00:00")).contains("must end after it starts")
}

test "an address that the client would never send is refused, and not taken for an outage" {
  path = each("/./health", "/api/../health", "/%2e%2e/health", "/health%00")
  expect complaint("leeds.example/health", "leeds.example{path}").contains("the url of leeds")
}

table UrlPiece  | spelling: Str {
  slash         | "/"
  dot           | "."
  word          | "up"
  semicolon     | ";"
  query         | "?"
  percent       | "%"
  escaped_dot   | "%2e"
  twice_escaped | "%252E"
  escaped_slash | "%2F"
  escaped_nul   | "%00"
  overlong      | "%C0"
}

test "an address is accepted just when a probe can be sent to it" (pieces: List<UrlPiece>) {
  address = "http://leeds.example/" + pieces.map(piece => piece.spelling).join("")
  url = settings.parse_url(system.any_setting(address)) else panic("each piece may be in a URL")
  with Http = web.FakeHttp {} {
    expect (complaint("http://leeds.example/health", address) == "accepted")
      == (health.ask(url, 3s) is :response(_))
    expect Http.sent.all(request => request.url == address)
  }
}

test "a misspelled link is refused wherever it comes, so none is left without its window" {
  expect complaint(`["york"]`, `["york", "leds"]`).contains("names leds")
  expect complaint(`T03:00:00+01:00"`, `T03:00:00+01:00", "links": ["leds"]`).contains("names leds")
}

test "a misspelled field is refused, so it can't widen a window to every link" {
  expect complaint(`"links": ["york"]`, `"link": ["york"]`).contains("link isn't allowed here")
}

// Returns every tree that's this one with a single value, at any depth, made null.
fn with_one_null(tree: json.Tree) -> List<json.Tree> {
  var trees: List<json.Tree> = [:null]
  match tree {
    :list(items) => for at, item in items {
      for changed in with_one_null(item) {
        var others = items
        others[at] = changed
        trees.push(:list(others))
      }
    }
    :object(fields) => for at, name in fields.names {
      for changed in with_one_null(fields.values[at]) {
        var object = tree
        _ = object.put(name, changed)
        trees.push(object)
      }
    }
    else => {}
  }

  trees
}

test "a null is refused wherever it is, and never taken for a field that's left out" {
  whole = json.encode(json.decode<File>(example))  // This writes out the defaults too.
  expect complaint(example, whole) == "accepted"
  for tree in with_one_null(json.decode<json.Tree>(whole)) {
    expect complaint(example, tree.json()) != "accepted"
  }
}

test "a file with no links is refused" {
  (before, _) = example.cut_text(`"links"`)
  expect load(before + `"links": []}`) fails Refusal { .. }
}
