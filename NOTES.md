# Notes

## Open questions
The spec is silent on these. Each has the answer that the program gives today.

- **Is an outage reported again when a window ends, if it was reported before the window?** Yes. The spec says that a link still down must be reported, and the team may think that the work mended it.
- **What is sent at startup?** Each link's first state, even if it's up. Nothing is saved between runs, so otherwise a link that recovered during a restart would stay down at the pager for good.
- **Is the switch that takes a penalty over the threshold sent?** No, so the last notice may say "up" while a suppressed link is down. The penalty has no ceiling, so the worse a link flaps, the longer that lasts.
- **What happens to a notice that's still being retried when a window begins?** It's held until the window ends. Suppression holds nothing back that was raised before it began.

## Rules that must always hold
1. If a link is still down when its maintenance window ends, we're told, even if it's suppressed.
2. During its maintenance window, a link sends us nothing and earns no penalty.
3. A flapping link goes quiet once its penalty is above the upper threshold, and stays quiet until it's below the lower one.
4. Unless a link is suppressed or in a window, the last thing we were told about it is what its last probe found.
5. A failing pager doesn't lose, repeat or reorder a link's notices. If the watcher stops with one unsent, it says so.
6. A hung probe never delays another link, or a stop. Stopping never makes a link look down.

## Other rules
- One probe decides a link's state. Its first state isn't a switch, and earns no penalty.
- The links' probes are spread evenly across the interval, so the last link's first probe is almost one interval after the start.
- Links are probed during their windows too, and once more as each window ends. A probe that might still be hanging at that moment is put off until then.
- A window includes its start, and not its end. Windows that touch or overlap count as one.
- A probe that begins or finishes in a window is in it. A switch that the first probe after a window finds earns no penalty.
- Penalties go on decaying during a window. Setting the date doesn't change them, and a restart forgets them.
- If a link's state changed during a window and it isn't suppressed, the new state is sent when the window ends, even if it's up.
- A notice is retried for as long as the watcher runs, whatever the pager answers, and the link's later notices wait behind it in memory. Each try has 10 s, or until the link's next window begins if that's sooner. The delay doubles from 1 s to 1 minute, less some jitter, and a Retry-After is obeyed up to 10 minutes, except by the last try at a stop.
- A post that leaves just before a window may arrive just after it has begun.
- A notice that's held by a window isn't sent at a stop, and is listed as unsent.
- If this machine has no socket for a probe, that's logged and the link keeps its state. The watcher doesn't start unless it may open three files for each link, and 64 more.
- The config is refused if it has an unknown field, no links, two links with one name, or a window that names no link or an unknown one. Its numbers and times must be above 0, and `resume_below` must be under `suppress_above`.
