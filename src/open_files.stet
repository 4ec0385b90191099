// Counts the open files that the watcher needs, so that hung calls can never take them all.
import unix
import ./config { Config }
import ./pager { Pager }
import ./refusal { Refusal }

const for_the_runtime = 64

// With too few, hung probes would take every socket, and the other links would go unwatched.
// `removed` counts the links that aren't in the file, but still have notices to post.
pub fn check(config: Config, pager: Pager, removed: Size = 0) {
  :ok(allowed, _) = Process.resource_limit(:files) else return
  count = needed(config, pager, removed)
  if count <= allowed { return }

  links: LogLine = if removed == 0 {
    "these links"
  } else {
    "these links, and {removed} removed with unsent notices,"
  }

  fail Refusal { reason: "{links} need {count} open files, and the limit is {allowed}" }
}

// Returns how many it takes for every link to have a probe and a post hanging at once.
fn needed(config: Config, pager: Pager, removed: Size) -> Int {
  per_post = per_call(pager.address())
  for_the_runtime
    + config.sites.sum(site => Int(per_call(site.health_url)) + per_post)
    + removed * per_post
}

// For a name, the client tries up to four addresses at once, while it looks up more (Net.connect).
fn per_call(address: Str) -> u8 {
  is_numeric =
    Url.raw_parts(address)?.host is some(host) and Url.host_kind(host) is some(:v4(_) | :v6(_, _))
  if is_numeric { 1 } else { 5 }
}
