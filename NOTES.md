# Notes

## Rules that must always hold
1. If a link is still down when its maintenance window ends, by the clock or by a reload, we're told, even if it's suppressed. One that's failing then, and goes on failing, is reported in the same way once it reaches `down_after`, with no penalty.
2. During its maintenance window, a link sends us nothing and earns no penalty. The one exception is a post that was under way when a reload added or moved the window, which may finish.
3. A window that hasn't begun never costs a link a probe.
4. A link's probes and notices are the same whether its maintenance is written as one window, or as several that touch or overlap.
5. A flapping link goes quiet once a switch takes its penalty above the upper threshold, and stays quiet until a probe finds it below the lower one.
6. Unless a link is suppressed or in a window, the last thing we were told about it is its state.
7. A link that never fails `down_after` probes in a row never pages us, and earns no penalty. So with 1, each probe decides its link's state.
8. Neither a failing pager nor a reload loses, repeats or reorders a link's notices. If the watcher stops with one unsent, it says so.
9. Reloading a refused or unchanged file, however often, changes nothing that we're told and delays no probe.
10. A hung probe never delays another link, or a stop.
11. Stopping never makes a link look down. Nor does sending notices, within README.md's limits.
12. Whatever happens to standard error, every link is probed and paged on time, and a stop finishes. While it's being read, each log line is either written once, in order, or counted as dropped.

## Other rules
- A new link has no state, and sends nothing, until it's up or down. That first state isn't a switch, and earns no penalty. It's sent even if it's up, since nothing is saved between runs.
- If a site hangs and the timeout is longer than the interval, its failures come a timeout apart.
- Failures count, and are logged with their count and cause, in a window and while suppressed too, until the link is down. Neither edge of a window starts the count again, and the probe for a window's end counts like any other.
- A failure that leaves a link up still ends a window or lifts a suppression. So it sends `up` if that isn't what we were last told.
- A fault at this end counts as a failure, except a lack of sockets. So a dead name server pages for every link that has a name, and missing root certificates for every https link.
- The switch that begins suppression isn't sent, so the last notice may say "up" while a suppressed link is down. The penalty has no ceiling, so the worse a link flaps, the longer that lasts.
- The links' *turns*, which are their regular times to be probed, are spread evenly across the interval, so the last link's first probe is almost one interval after the start.
- A window includes its start, and not its end.
- As a window ends, an outage is reported again even if it was reported before the window. If the link came up during the window and isn't suppressed, that's sent too.
- Links are probed during their windows too, and once more as each window ends. Those probes are 5 ms apart, in the file's order, or closer if that would take over an interval. So the 200th link's is 1 s after the end, and an outage that's over by then isn't reported. A turn that falls in a window, and whose probe might still be hanging at its end, is put off until then. A probe that's already under way delays the one for a window's end, by one timeout at most. That may be one that began before the window, one for an earlier window's end, or any if a reload ends the window.
- Two windows also count as one if no probe fits between them. So a link that hangs through a gap of a few seconds is only reported if it's still down after the second. So is one that's failing as the first ends, but isn't down until the second has begun.
- A probe that's under way at any moment of a window is in it. A switch that the first probe after a window finds earns no penalty, and nor does one at the end of a run of failures that includes that probe.
- Penalties go on decaying during a window. Setting the date doesn't change them, and a restart forgets them.
- A notice is retried for as long as the watcher runs, whatever the pager answers, and the link's later notices wait behind it in memory. Each try has 10 s, or until the link's next window begins if that's sooner. The delay doubles from 1 s to 1 minute, less some jitter, and a Retry-After is obeyed up to 10 minutes, except by the last try at a stop.
- Every try waits for a slot in the pace of posts, before its 10 s begin. Up to five go together, or 25 by plain http. First tries go ahead of retries, which get at least one slot in nine, and each kind goes in the order that it fell due. A post that hangs holds up no other link's, and neither a lone notice nor the last try at a stop waits for a slot.
- A notice that's being retried when a window begins is held until the window ends, and at a stop it's listed as unsent and not tried. A post that leaves just before a window may arrive just after it has begun.
- Suppression holds nothing back that was raised before it began.
- A further signal doesn't cut short the last try at a stop, or the wait for a stalled log. SIGKILL and SIGQUIT end the watcher at once, with nothing listed and any waiting log lines lost, and so does a second Ctrl-C that comes while probes are still being dropped.
- If the log's reader has gone or its disk is full, lines wait and are dropped as in a stall, and come out if that's mended. An exit doesn't wait for it. A line that a full disk cut short is written again whole, straight after the part that fitted.
- In a stall, Stet's own warnings are dropped, and counted in a line of Stet's own.
- The reason for not starting waits 5 s at most for a stalled log, as other lines do.
- If this machine has no socket for a probe, that's logged and the link keeps its state and its count of failures.
- A reload's check of open files also counts one post for each removed link that has unsent notices, so close to the limit it can refuse a file that a restart would accept.
- The config is refused if it has an unknown field, a `null` anywhere, no links, two links with one name, a `url` that can't be sent (as with `..` in its path), or a window that names no link or an unknown one. Its numbers and times must be above 0. `down_after` has to be written with no point or exponent, so `3.0` is refused, and be under 2^63.
- A SIGUSR1 that comes during startup is acted on once the watch has begun, and one during a stop does nothing. A read that hangs, as on a dead mount, holds up later reloads, but not the watch or a stop.
- A probe that's under way at a reload keeps its url and timeout, and is judged by the new damping numbers and `down_after`.
- A new `down_after` changes no link's state by itself. If a link's count has already reached it, the next failure makes it down.
- After a reload, a new upper threshold waits for the link's next switch that earns a penalty, and a new lower one for its next probe. A penalty decays by the old half-life up to the reload, and points that were earned aren't rescaled.
- The old file's windows count up to a reload, and the new file's from then on. So a window that's extended has no end at its old time, and adding or deleting one that's over changes nothing.
- A kept link keeps its turns, unless the interval changes. Then its next turn is where its place in the new file would put it at startup. The added links are spread across one interval among themselves, so the first of them is probed at once. Probes at a window's end go in the new file's order.
- Removing a link drops any probe that's under way, and sends nothing. Its unsent notices are held by the windows that it had, including those yet to begin. If its name comes back, it's a new link whose notices queue behind those, and the new file's windows hold them all.
- A reload doesn't cut short the delay before a notice's next try. As at any window's end, a notice that was only being held falls due within 1 s.
