# Reviews

## 2027-01-07, after `down_after` (e4d37b6)
One bug, which needs an https link and a `timeout` over 10 s. None was found in `down_after` itself.

### Bug: an https site that answers within the timeout is paged as down
- **Input:** `"probe": {"interval": "60s", "timeout": "30s"}`, and one https link with a trusted certificate. The site accepts the connection at once, begins its TLS handshake 12 s later, as over a congested link, and then answers 200. To set that up, put a TCP relay that waits 12 s in front of any https server. Another client gets its 200 in 12.0 s.
- **Right answer:** `up`, `first_probe`, after 12 s. README.md says "A 2xx within the timeout is a good probe", and the file's timeout is accepted with no warning.
- **What it did:** it gave up after 10.0 s, and sent `down`, `first_probe`. The log said `not sent, because its timeout, or the time for connecting and the TLS handshake (Network.connect_timeout), ran out first`.
- **For comparison:** with the same timeout, the link is up if the handshake waits 9 s, or if the 12 s come after the handshake, or over plain http.

### For the owner to decide
Each of these follows README.md or NOTES.md, and was seen in the built program, with an interval of 1 s. Those that can hide an outage come first.
1. **A link that flaps and then dies isn't paged until its penalty decays.** With a half-life of 6 s, one that switched 11 times and died at 11 s was last reported `up`, and was paged at 30 s. At README.md's numbers that works out at 30 minutes after three quick switches, and longer after more. Should the start of suppression be sent, or the penalty have a ceiling?
2. **A notice that the pager always refuses blocks its link.** With a 400 for a link's first `up`, its later `down` was never tried. Only the log and the exit code showed it.
3. **An outage can pass through the gap between two windows.** With a `down_after` of 3, a link failed both probes in a gap of 1.3 s, and wasn't paged until the second window ended. A larger `down_after` makes the gap that can do this longer.
4. **A kill loses unsent notices.** An outage that began and ended while the pager was failing was never reported after SIGKILL and a restart. One that was still going on was.
5. **A watcher with no sockets tells only its log.** A failing link stayed `up` for as long as that lasted.
6. **Removing or renaming a link that's down leaves its alert open,** since no `up` is ever sent for the old name.
7. **The extra probe at a window's end weakens `down_after`.** With 2, a blip of 0.2 s just after a window paged, since the link was probed twice in 53 ms. With 3, a blip of 0.7 s paged across the ends of two overlapping windows.
8. **A window can delay a page until it's stale.** A `down` that was being retried as a window began was sent after the window, straight before its `up`, so it would page for a link that had long been well.
9. **A fault at this end pages as an outage.** With no root certificates, the watcher starts, and pages for a healthy https link.
10. **`"links": null` in a window quiets every link,** as if it were left out, though `[]` is refused. A script that writes the file could do that by mistake. Neither README.md nor NOTES.md mentions `null`.

### What was tried, with no other bug
All of it ran the built program on loopback, with the real clock. Setting the date and a dead name server weren't tried.
- **`down_after`:** the ticket's cases A to F, or close variants, and a suppressed link that begins to fail as its window ends. A reload that deletes a window while a probe hangs.
- **The file:** odd values of `down_after`, times, lengths and urls, repeated fields, the same content twice, and 4,000 links with 48,000 windows (4 s to check). Reloading one that's cut short, reached through a changed symbolic link, or in a replaced folder.
- **Sites:** HTTP/1.0, a 103 before the 200, huge headers, a short body, a reply that isn't HTTP, IPv6, and a link's name with quotes and a line break.
- **The process:** each signal sent to its whole group with an https pager, a pause by SIGSTOP, and a killed, frozen or missing TLS helper. A stalled or slow log while 60 links drew certificate warnings held probes up by 0.2 s at most.
- **Load:** up to 3,900 healthy https links, with an https pager that fails into a shared window and then recovers, gave one notice each and no false `down`. 8,000 hung https links delayed none of 100 healthy ones.
