// Counts the open files that the watcher needs, so that hung calls can never take them all.
import ./config { Config }
import ./pager { Pager }

const for_the_runtime = 64

// Returns how many it takes for every link to have a probe and a post hanging at once.
pub fn needed(config: Config, pager: Pager) -> Int {
  per_post = per_call(pager.address())
  for_the_runtime + config.sites.sum(site => Int(per_call(site.health_url)) + per_post)
}

// For a name, the client tries up to four addresses at once, while it looks up more (Net.connect).
fn per_call(address: Str) -> u8 {
  is_numeric =
    Url.raw_parts(address)?.host is some(host) and Url.host_kind(host) is some(:v4(_) | :v6(_, _))
  if is_numeric { 1 } else { 5 }
}
