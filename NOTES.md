# Notes

## Open questions
The spec is silent on these. Each has the answer that the program gives today.

- **Is an outage reported again when a window ends, if it was reported before the window?** Yes. The spec says that a link still down must be reported, and the team may think that the work mended it.
- **What is sent at startup?** Each link's first state, even if it's up. Nothing is saved between runs, so otherwise a link that recovered during a restart would stay down at the pager for good.
- **Is the switch that takes a penalty over the threshold sent?** No, so the last notice may say "up" while a suppressed link is down. The penalty has no ceiling, so the worse a link flaps, the longer that lasts.
- **What happens to a notice that's still being retried when a window begins?** It's held until the window ends. Suppression holds nothing back that was raised before it began.

## Rules that must always hold
1. If a link is still down when its maintenance window ends, we're told, even if it's suppressed.
2. During its maintenance window, a link sends us nothing and earns no penalty.
3. A flapping link goes quiet once its penalty is above the upper threshold, and stays quiet until it's below the lower one.
4. Unless a link is suppressed or in a window, the last thing we were told about it is what its last probe found.
5. A failing pager doesn't lose, repeat or reorder a link's notices. If the watcher stops with one unsent, it says so.
6. A hung probe never delays another link, or a stop. Stopping never makes a link look down.
