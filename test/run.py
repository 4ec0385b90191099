#!/usr/bin/env python3
# Runs the built watcher over real sockets and on the real clock. Half of its links hang, some of
# them in a TLS handshake, while one outlasts its window and the pager fails each notice once.
import asyncio
import collections
import datetime
import json
import os
import resource
import signal
import time

LINKS = int(os.environ.get("LINKS", 400))
PORT = int(os.environ["PORT"])
SILENT_PORT = PORT + 1

probes = collections.defaultdict(list)
tried_keys = set()
notices = collections.defaultdict(dict)


async def hang(reader, writer):
    try:
        await reader.read()
    except ConnectionError:
        pass
    writer.close()


async def serve(reader, writer):
    try:
        first, *lines = (await reader.readuntil(b"\r\n\r\n")).decode().strip().split("\r\n")
        headers = {name.lower(): value for name, value in (line.split(": ", 1) for line in lines)}
        body = await reader.readexactly(int(headers.get("content-length", 0)))
    except (asyncio.IncompleteReadError, ConnectionError):
        return writer.close()

    path = first.split()[1]
    if path != "/notices":
        probes[path].append(time.monotonic())
        status = 503 if path == "/broken" else 200
    elif headers["authorization"] != "Bearer placeholder-token":
        status = 401
    elif headers["idempotency-key"] not in tried_keys:
        tried_keys.add(headers["idempotency-key"])
        status = 500
    else:
        notice = json.loads(body)
        notices[notice["link"]][notice["id"]] = notice
        status = 202

    writer.write(f"HTTP/1.1 {status} X\r\ncontent-length: 0\r\n\r\n".encode())
    writer.close()


def from_now(seconds):
    return datetime.datetime.now(datetime.timezone.utc) + datetime.timedelta(seconds=seconds)


async def main():
    await asyncio.start_server(serve, "127.0.0.1", PORT, backlog=4096)
    await asyncio.start_server(hang, "127.0.0.1", SILENT_PORT, backlog=4096)

    base = f"http://127.0.0.1:{PORT}"
    urls = {"broken": f"{base}/broken"}
    expected = {"broken": [("down", "window_ended")]}
    for i in range(LINKS // 2):
        urls[f"well{i}"] = f"{base}/well{i}"
        expected[f"well{i}"] = [("up", "first_probe")]
        urls[f"hung{i}"] = f"{'https' if i % 2 else 'http'}://127.0.0.1:{SILENT_PORT}/"
        expected[f"hung{i}"] = [("down", "first_probe")]

    window_end = from_now(5)
    with open("links.json", "w") as file:
        json.dump({
            "probe": {"interval": "1s", "timeout": "5s"},
            "damping": {"penalty": 1000, "half_life": "15m", "suppress_above": 2500, "resume_below": 750},
            "links": [{"name": name, "url": url} for name, url in urls.items()],
            "windows": [{"start": from_now(-60).isoformat(), "end": window_end.isoformat(), "links": ["broken"]}],
        }, file)

    settings = {"PAGER_URL": base, "PAGER_TOKEN": "placeholder-token"}

    def start(open_files, stderr):
        return asyncio.create_subprocess_exec(
            os.environ["PROGRAM"], "links.json", env={**os.environ, **settings}, stderr=stderr,
            preexec_fn=lambda: resource.setrlimit(resource.RLIMIT_NOFILE, (open_files, open_files)))

    # It refuses to start with too few open files, and works with the fewest that it accepts.
    enough = 2 * len(urls) + 64
    refused = await start(enough - 1, asyncio.subprocess.PIPE)
    try:
        _, complaint = await asyncio.wait_for(refused.communicate(), 20)
    finally:
        if refused.returncode is None:
            refused.kill()
    assert refused.returncode == 2 and f"need {enough} open files" in complaint.decode(), complaint

    with open("log", "w") as log:
        watcher = await start(enough, log)
    try:
        deadline = time.monotonic() + 40
        while len(notices) < len(expected) and time.monotonic() < deadline:
            await asyncio.sleep(0.1)

        # The hung links' second probes still have about 3 s to run.
        watcher.send_signal(signal.SIGTERM)
        assert await asyncio.wait_for(watcher.wait(), 2.5) == 0
    finally:
        if watcher.returncode is None:
            watcher.kill()

    for name, wanted in expected.items():
        told = [(notice["state"], notice["reason"]) for notice in notices[name].values()]
        assert told == wanted, (name, told)

    [report] = notices["broken"].values()
    assert datetime.datetime.fromisoformat(report["at"].replace("Z", "+00:00")) >= window_end, report

    # A link that waited for a hung one would have a gap of 5 s.
    healthy = [times for path, times in probes.items() if path != "/broken"]
    longest = max(after - before for times in healthy for before, after in zip(times, times[1:]))
    assert min(map(len, healthy)) >= 4 and longest < 3, longest
    print(f"{len(urls)} links; the longest gap between a healthy link's probes was {longest:.2f} s")


_, most_files = resource.getrlimit(resource.RLIMIT_NOFILE)
resource.setrlimit(resource.RLIMIT_NOFILE, (most_files, most_files))
asyncio.run(main())
