#!/usr/bin/env python3
# Runs the built watcher with the fewest open files that it accepts. All of its links but one hang,
# and so does the pager, under a name that has several addresses, none of which answers.
import asyncio
import os
import re
import socket

from rig import Scene, open_files

SILENT_PORT = int(os.environ["PORT"])


# A listener whose backlog is full leaves a connection unanswered, as a dead link does.
def silence(family, address):
    listener = socket.create_server((address, SILENT_PORT), family=family, backlog=0)
    callers = [socket.socket(family) for _ in range(4)]
    for caller in callers:
        caller.setblocking(False)
        caller.connect_ex((address, SILENT_PORT))
    return [listener, *callers]


async def main():
    async with Scene() as scene:
        scene.pager_url = f"https://pager.localhost:{SILENT_PORT}"
        hung = {f"hung{i}": f"http://site.localhost:{SILENT_PORT}/" for i in range(200)}
        scene.save(["well"], "500ms", "3s", others=hung)
        enough = int(re.search(r"need (\d+) open files", await scene.refusal(prepare=open_files(64)))[1])

        with open("crowded.log", "w") as log:
            await scene.start(log, prepare=open_files(enough))
        await asyncio.sleep(8)
        assert scene.watcher.returncode is None

    with open("crowded.log") as log:
        starved = [line for line in log if "wasn't probed" in line or "limit on open files" in line]
    assert not starved, starved[:3]
    assert len(scene.probes["well"]) >= 8, len(scene.probes["well"])


# A name under localhost has both loopback addresses.
silent = silence(socket.AF_INET, "127.0.0.1")
try:
    silent += silence(socket.AF_INET6, "::1")
except OSError:
    print("this machine has no IPv6, so each name has just one address that hangs")

asyncio.run(main())
