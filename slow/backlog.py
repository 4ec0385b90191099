#!/usr/bin/env python3
# Runs the built watcher with thousands of healthy https links, at the edge of README.md's limit,
# while a notice for each falls due at once. It takes minutes, and needs four idle cores:
#
#     stet build && PROGRAM=tmp/main slow/backlog.py [CASE...]
import asyncio
import collections
import contextlib
import email.utils
import json
import math
import multiprocessing
import os
import socket
import sys
import tempfile
import time

sys.path.insert(0, f"{os.path.dirname(os.path.abspath(__file__))}/../test")
from rig import allow_many_open_files, read_request, response, running_watcher, window, write_config
from tls_support import make_certificate

# The notices are held up until second `due`, by `cause`.
Case = collections.namedtuple("Case", "links interval timeout cause due")
CASES = {
    "retry_after": Case(3900, 10, 1, "retry_after", 20),
    "largest": Case(9900, 30, 3, "retry_after", 50),
    "window": Case(3900, 10, 1, "window", 29),
    "frozen": Case(3900, 10, 1, "frozen", 20),
}


def serve(listener, context, case, due, record, is_pager):
    async def answer(reader, writer):
        with contextlib.suppress(asyncio.IncompleteReadError, OSError), contextlib.closing(writer):
            notice = (await read_request(reader)).notice
            if not notice:
                return writer.write(response(200))
            is_taken = time.time() >= due
            print(json.dumps([time.time(), is_taken, notice]), file=record, flush=True)
            if is_taken:
                writer.write(response(202))
            elif case.cause == "retry_after":
                writer.write(response(503, f"retry-after: {email.utils.formatdate(due, usegmt=True)}\r\n"))
            else:
                writer.write(response(503))

    async def run():
        await asyncio.start_server(answer, sock=listener, ssl=context, backlog=4096)
        await asyncio.sleep(due + 90 - time.time())

    if is_pager and case.cause == "frozen":
        time.sleep(due - time.time())
    asyncio.run(run())


async def watch_until(end, folder, pager_url, certificate):
    with open(f"{folder}/log", "w") as log:
        async with running_watcher(f"{folder}/links.json", pager_url, log, trusts=certificate):
            await asyncio.sleep(end - time.time())


def run_case(name, case, folder):
    certificate, context = make_certificate(folder)
    start = math.ceil(time.time()) + 1
    due = start + case.due
    sites, pager = (socket.create_server(("127.0.0.1", 0), backlog=4096) for _ in range(2))
    with open(f"{folder}/posts", "a") as record:
        # A pager of one process takes the notices too slowly to crowd the probes.
        servers = [
            multiprocessing.get_context("fork").Process(
                target=serve, args=(listener, context, case, due, record, listener is pager), daemon=True)
            for listener in [sites] * 2 + [pager] * 4
        ]
        for server in servers:
            server.start()

    urls = {f"site{i}": f"https://127.0.0.1:{sites.getsockname()[1]}/site{i}" for i in range(case.links)}
    windows = [window(start + case.interval + 5, due)] if case.cause == "window" else []
    write_config(f"{folder}/links.json", urls, f"{case.interval}s", f"{case.timeout}s", windows)
    time.sleep(max(start - time.time(), 0))
    try:
        asyncio.run(watch_until(due + 60, folder, f"https://127.0.0.1:{pager.getsockname()[1]}", certificate))
    finally:
        for server in servers:
            server.kill()

    told, tries = collections.defaultdict(dict), collections.Counter()
    with open(f"{folder}/posts") as record:
        posts = [json.loads(line) for line in record]
    for _, is_taken, notice in posts:
        if is_taken:
            told[notice["link"]][notice["id"]] = (notice["state"], notice["reason"])
        else:
            tries[notice["id"]] += 1

    wrong = [link for link in urls if list(told[link].values()) != [("up", "first_probe")]]
    print(f"{name}: the last post came after {max(at for at, _, _ in posts) - due:.1f} s")
    assert not wrong, f"{len(wrong)} links, such as {list(told[wrong[0]].values())}"
    assert case.cause != "retry_after" or max(tries.values()) == 1, "a notice was tried again too soon"


allow_many_open_files()
for name in sys.argv[1:] or CASES:
    with tempfile.TemporaryDirectory() as folder:
        run_case(name, CASES[name], folder)
