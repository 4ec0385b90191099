#!/usr/bin/env python3
# Runs the built watcher with the fewest open files that it accepts. All of its links but one hang,
# and so does the pager, under a name that has several addresses, none of which answers.
import http.server
import json
import os
import re
import resource
import socket
import subprocess
import threading
import time

PORT = int(os.environ["PORT"])
SILENT_PORT = PORT + 1
probes = []


class Site(http.server.BaseHTTPRequestHandler):
    def do_GET(self):
        probes.append(time.monotonic())
        self.send_response(200)
        self.end_headers()

    def log_message(self, *_):
        pass


# A listener whose backlog is full leaves a connection unanswered, as a dead link does.
def silence(family, address):
    listener = socket.create_server((address, SILENT_PORT), family=family, backlog=0)
    callers = [socket.socket(family) for _ in range(4)]
    for caller in callers:
        caller.setblocking(False)
        caller.connect_ex((address, SILENT_PORT))
    return [listener, *callers]


def start(open_files, stderr):
    settings = {"PAGER_URL": f"https://pager.localhost:{SILENT_PORT}", "PAGER_TOKEN": "placeholder-token"}
    return subprocess.Popen(
        [os.environ["PROGRAM"], "crowded.json"], env={**os.environ, **settings}, stderr=stderr, text=True,
        preexec_fn=lambda: resource.setrlimit(resource.RLIMIT_NOFILE, (open_files, open_files)))


# A name under localhost has both loopback addresses.
silent = silence(socket.AF_INET, "127.0.0.1")
try:
    silent += silence(socket.AF_INET6, "::1")
except OSError:
    print("this machine has no IPv6, so each name has just one address that hangs")

links = [{"name": "well", "url": f"http://127.0.0.1:{PORT}/"}]
links += [{"name": f"hung{i}", "url": f"http://site.localhost:{SILENT_PORT}/"} for i in range(200)]
with open("crowded.json", "w") as file:
    json.dump({
        "probe": {"interval": "500ms", "timeout": "3s"},
        "damping": {"penalty": 1000, "half_life": "15m", "suppress_above": 2500, "resume_below": 750},
        "links": links,
    }, file)

refused = start(64, subprocess.PIPE)
try:
    enough = int(re.search(r"need (\d+) open files", refused.communicate(timeout=20)[1])[1])
finally:
    refused.kill()

site = http.server.HTTPServer(("127.0.0.1", PORT), Site)
with open("crowded.log", "w") as log:
    watcher = start(enough, log)
threading.Thread(target=site.serve_forever, daemon=True).start()
try:
    time.sleep(8)
    assert watcher.poll() is None
finally:
    watcher.kill()
    watcher.wait()

with open("crowded.log") as log:
    starved = [line for line in log if "wasn't probed" in line or "limit on open files" in line]
assert not starved, starved[:3]
assert len(probes) >= 8, len(probes)
