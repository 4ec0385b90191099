# Reviews
Both bugs below have since been fixed, as have the first review's point 10 and the second's points 1 and 2. Overlapping windows now have one end, which settles the last sentence of the first review's point 7. The owner has left the other points as they are.

## 2027-01-07, after `down_after` (e4d37b6)
One bug, which needs an https link and a `timeout` over 10 s. None was found in `down_after` itself.

### Bug: an https site that answers within the timeout is paged as down
- **Input:** `"probe": {"interval": "60s", "timeout": "30s"}`, and one https link with a trusted certificate. The site accepts the connection at once, begins its TLS handshake 12 s later, as over a congested link, and then answers 200. To set that up, put a TCP relay that waits 12 s in front of any https server. Another client gets its 200 in 12.0 s.
- **Right answer:** `up`, `first_probe`, after 12 s. README.md says "A 2xx within the timeout is a good probe", and the file's timeout is accepted with no warning.
- **What it did:** it gave up after 10.0 s, and sent `down`, `first_probe`. The log said `not sent, because its timeout, or the time for connecting and the TLS handshake (Network.connect_timeout), ran out first`.
- **For comparison:** with the same timeout, the link is up if the handshake waits 9 s, or if the 12 s come after the handshake, or over plain http.

### For the owner to decide
Each of these follows README.md or NOTES.md, and was seen in the built program, with an interval of 1 s. Those that can hide an outage come first.
1. **A link that flaps and then dies isn't paged until its penalty decays.** With a half-life of 6 s, one that switched 11 times and died at 11 s was last reported `up`, and was paged at 30 s. At README.md's numbers that works out at 30 minutes after three quick switches, and longer after more. Should the start of suppression be sent, or the penalty have a ceiling?
2. **A notice that the pager always refuses blocks its link.** With a 400 for a link's first `up`, its later `down` was never tried. Only the log and the exit code showed it.
3. **An outage can pass through the gap between two windows.** With a `down_after` of 3, a link failed both probes in a gap of 1.3 s, and wasn't paged until the second window ended. A larger `down_after` makes the gap that can do this longer.
4. **A kill loses unsent notices.** An outage that began and ended while the pager was failing was never reported after SIGKILL and a restart. One that was still going on was.
5. **A watcher with no sockets tells only its log.** A failing link stayed `up` for as long as that lasted.
6. **Removing or renaming a link that's down leaves its alert open,** since no `up` is ever sent for the old name.
7. **The extra probe at a window's end weakens `down_after`.** With 2, a blip of 0.2 s just after a window paged, since the link was probed twice in 53 ms. With 3, a blip of 0.7 s paged across the ends of two overlapping windows.
8. **A window can delay a page until it's stale.** A `down` that was being retried as a window began was sent after the window, straight before its `up`, so it would page for a link that had long been well.
9. **A fault at this end pages as an outage.** With no root certificates, the watcher starts, and pages for a healthy https link.
10. **`"links": null` in a window quiets every link,** as if it were left out, though `[]` is refused. A script that writes the file could do that by mistake. Neither README.md nor NOTES.md mentions `null`.

### What was tried, with no other bug
All of it ran the built program on loopback, with the real clock. Setting the date and a dead name server weren't tried.
- **`down_after`:** the ticket's cases A to F, or close variants, and a suppressed link that begins to fail as its window ends. A reload that deletes a window while a probe hangs.
- **The file:** odd values of `down_after`, times, lengths and urls, repeated fields, the same content twice, and 4,000 links with 48,000 windows (4 s to check). Reloading one that's cut short, reached through a changed symbolic link, or in a replaced folder.
- **Sites:** HTTP/1.0, a 103 before the 200, huge headers, a short body, a reply that isn't HTTP, IPv6, and a link's name with quotes and a line break.
- **The process:** each signal sent to its whole group with an https pager, a pause by SIGSTOP, and a killed, frozen or missing TLS helper. A stalled or slow log while 60 links drew certificate warnings held probes up by 0.2 s at most.
- **Load:** up to 3,900 healthy https links, with an https pager that fails into a shared window and then recovers, gave one notice each and no false `down`. 8,000 hung https links delayed none of 100 healthy ones.

## 2027-01-07, a second look (a47d6e7)
One new bug, which needs thousands of https links and an https pager. The bug above is still there, since no code has changed.

### Bug: a pager's `Retry-After` gets hundreds of healthy links paged as down
- **Input:** 9,900 healthy https links, `"probe": {"interval": "30s", "timeout": "3s"}`, and README.md's damping numbers. That's 330 probes a second, inside README.md's limit of 400. The pager is https, in a process apart from the sites. For the first 45 s it answers 503, with a `Retry-After` that's the date when those 45 s end, as in planned downtime. Then it answers 202.
- **Right answer:** one `up`, `first_probe` for each link, and nothing else. No site ever failed, and another client got each of its 200s from the sites within 0.07 s as the pager came back. README.md's limit counts links, and says nothing of the pager.
- **What it did:** as the pager came back, it also sent `down`, `switched` for 477 links in one run and 604 in another, and each of those pages the team. With the watcher on two cores of its own, it was 319. The log mostly said `not sent, because its timeout, or the time for connecting and the TLS handshake (Network.connect_timeout), ran out first`. In the run that went on long enough, each was followed by `up`, `switched`, which makes two of the three switches that suppress a link.
- **Other sizes,** on four cores. With a timeout of 3 s, 8,000 links gave 71 false pages, and 6,000 gave none. With an interval of 10 s, 3,900 links and a timeout of 1 s gave 421 and 341, and 2,000 links and 500 ms gave 96.
- **Other ways in,** with those 3,900 links. A 429 whose `Retry-After` counts down in seconds to one moment gave 44. With no `Retry-After`, and the notices held by a window for all links, one run in four gave 37, as `down`, `window_ended`.
- **For comparison:** with 9,900 or 3,900 links, there were none if the pager was plain http, or if its 503s had no `Retry-After` and there was no window.

### For the owner to decide
These are in addition to the ten above. Each follows README.md or NOTES.md, and was seen in the built program, except the last. Those that can hide an outage come first.
1. **A long `timeout` stops the probes before a short window has begun.** With an interval of 1 s, a timeout of 30 s and a window of 10 s, the link wasn't probed for the 21 s before the window. An outage of 12 s in that time was neither paged nor logged.
2. **A `penalty` above `suppress_above` is accepted, and suppresses a link at its first outage.** With 3000 and 2500, a steady link went down and came back, and nothing was sent. Should the file be refused?
3. **A pager that always takes over 10 s to answer never hears a link's second notice.** One that took 11 s to give its 202 got the first `up` six times in a minute, and never the `down` behind it.
4. **A mistyped window silences a link, with no sign of why.** One that ended in 2072, for 2027, was accepted. The log then said that the link was down, but not that a window had begun or that nobody was paged.
5. **SIGHUP ends the watch with 0, and logs nothing.** Many daemons reload at that signal, and log rotation often sends it. The pager isn't told, and a supervisor that only restarts failures would leave it stopped.
6. **Mending a link's url can page for the old one.** A probe that was hanging at the reload sent `down`, with `up` straight after from the new url.
7. **Pausing the watcher can page for a healthy https link,** as a frozen virtual machine might. After SIGSTOP for 12 s with 3,900 links, and for 30 s with 9,900, one link each time was paged as having timed out before its request was sent.
8. **An https site with older or unusual TLS is always down.** One that had only a CBC cipher, and one that had only the P-521 curve, were paged, though curl got a 200 from each. README.md doesn't say what TLS a site needs.
9. **Setting the date back reopens a window that had ended.** In a simulation, going back 30 minutes held an outage's page until the window had ended again.

### What was tried, with no other bug
All of it ran the built program on loopback, except setting the date, which used the tests' simulated clock. A dead name server still hasn't been tried, since this machine's isn't on loopback.
- **Sites:** 22 odd replies, each closed, left open, sent a byte at a time and sent over TLS. They included bare line feeds, no reason phrase, folded or Latin-1 headers, and lengths that disagree. Also an answer before the request, a reset after it, TLS 1.2, an optional client certificate, a trusted self-signed one, and roots replaced while running.
- **Settings:** 45 odd urls, each of which was refused or reached its site, and odd values of PAGER_URL and PAGER_TOKEN. Reloading a file that's nested a million deep, starts with a byte order mark, or has times with no zone or no such day.
- **The log:** closed, read-only, full, over a limit on file size, or with its pipe, socket or terminal gone, all while certificates drew warnings.
- **Stopping:** during a reload of 9,900 urls, and with 9,900 notices for a hung or failing pager, all of which were listed within 6 s. With 4,000 for a pager that had just recovered, all were delivered. A SIGUSR1 in the process's first millisecond kills it, and a later one reloads.
- **Wear:** 900 reloads in three minutes, which added and removed 54,000 links among hung, refused and untrusted ones. Each link had one notice, memory stayed near 12 MB, and open files stayed under 130. With STET_MEMORY at 64M, 2,000 hung https links were all paged, and 20 healthy ones weren't.
- **The date:** set back before a window and forward past its end, and briefly set past a window that was yet to come. Each time, a link that was down at the window's end was reported.
