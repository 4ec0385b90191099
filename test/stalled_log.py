#!/usr/bin/env python3
# Runs the built watcher with a standard error that takes nothing, for a while or for good.
import asyncio
import collections
import contextlib
import ctypes
import json
import os
import pty
import re
import resource
import signal
import socket
import tempfile
import termios
import time


class Scene:
    """The sites, the pager and one watcher."""

    def __init__(self):
        self.is_up = lambda name, probe_count: True
        self.pager_hangs = False
        self.probes = collections.defaultdict(list)
        self.told = collections.defaultdict(list)

    async def serve(self, reader, writer):
        with contextlib.suppress(asyncio.IncompleteReadError, ConnectionError), contextlib.closing(writer):
            head = (await reader.readuntil(b"\r\n\r\n")).decode()
            name, status = head.split()[1][1:], 200
            if name != "notices":
                self.probes[name].append(time.monotonic())
                status = 200 if self.is_up(name, len(self.probes[name])) else 503
            elif self.pager_hangs:
                return await reader.read()
            else:
                notice = json.loads(await reader.readexactly(int(re.search(r"(?i)content-length: (\d+)", head)[1])))
                self.told[notice["link"]].append(notice["state"])
            writer.write(f"HTTP/1.1 {status} X\r\ncontent-length: 0\r\nconnection: close\r\n\r\n".encode())

    @contextlib.asynccontextmanager
    async def watching(self, names, stderr, interval="1s", **options):
        server = await asyncio.start_server(self.serve, "127.0.0.1", 0, backlog=4096)
        base = f"http://127.0.0.1:{server.sockets[0].getsockname()[1]}"
        with tempfile.NamedTemporaryFile("w", dir=".") as config, contextlib.closing(server):
            json.dump({
                "probe": {"interval": interval, "timeout": "30s"},
                "damping": {"penalty": 1000, "half_life": "15m", "suppress_above": 2500, "resume_below": 750},
                "links": [{"name": name, "url": f"{base}/{name}"} for name in names],
            }, config)
            config.flush()
            settings = {"PAGER_URL": base, "PAGER_TOKEN": "placeholder-token"}
            self.watcher = await asyncio.create_subprocess_exec(
                os.environ["PROGRAM"], config.name, env={**os.environ, **settings}, stderr=stderr, **options)
            try:
                yield
            finally:
                if self.watcher.returncode is None:
                    self.watcher.kill()
                await self.watcher.wait()

    async def stop(self, within):
        self.watcher.send_signal(signal.SIGTERM)
        return await asyncio.wait_for(self.watcher.wait(), within)


async def until(what, seconds, test):
    deadline = time.monotonic() + seconds
    while not test():
        assert time.monotonic() < deadline, f"waited {seconds} s for {what}"
        await asyncio.sleep(0.02)


# Starts reading, and returns a function that gives the lines so far.
def read_lines(descriptor):
    seen = bytearray()

    def read():
        with contextlib.suppress(BlockingIOError):
            while chunk := os.read(descriptor, 1 << 16):
                seen.extend(chunk)
        return [line for line in seen.decode().splitlines() if line]

    os.set_blocking(descriptor, False)
    asyncio.get_running_loop().add_reader(descriptor, read)
    return read


# Fills a stream with empty lines, which read_lines leaves out.
def fill(descriptor):
    os.set_blocking(descriptor, False)
    with contextlib.suppress(BlockingIOError):
        while True:
            os.write(descriptor, b"\n" * 4096)
    os.set_blocking(descriptor, True)
    return descriptor


def full_pipe():
    reader, writer = os.pipe()
    return reader, fill(writer)


async def a_paused_terminal_holds_up_no_page():
    scene, (keyboard, terminal) = Scene(), pty.openpty()
    lines = read_lines(keyboard)
    async with scene.watching(["leeds", "york"], terminal):
        await until("the first lines", 20, lambda: len(lines()) == 3)
        os.write(keyboard, b"\x13")  # Ctrl-S
        await asyncio.sleep(1)
        for down in ["leeds"], ["leeds", "york"]:
            scene.is_up = lambda name, _: name not in down
            await until(f"{down[-1]}'s page", 3, lambda: scene.told[down[-1]] == ["up", "down"])

        assert len(lines()) == 3, lines()
        os.write(keyboard, b"\x11")  # Ctrl-Q
        await until("the waiting lines", 2, lambda: len(lines()) >= 5)
        assert await scene.stop(within=2) == 0
        assert [line.split(":")[0] for line in lines()[3:]] == ['"leeds" is down', '"york" is down'], lines()


async def a_pipe_that_is_never_read_holds_up_no_link():
    scene, (_, pipe) = Scene(), full_pipe()
    names = [f"site{i}" for i in range(1500)]
    async with scene.watching(names, pipe):
        await until("five probes of each link", 20, lambda: all(len(scene.probes[name]) >= 5 for name in names))
        assert await scene.stop(within=6.5) == 0

    assert scene.told == {name: ["up"] for name in names}
    longest = max(after - before for times in scene.probes.values() for before, after in zip(times, times[1:]))
    assert longest < 3, longest


# Each link logs 60 states, and that it's flapping.
async def flap_and_stop(stderr, after_flapping):
    scene, names = Scene(), [f"site{i}" for i in range(200)]
    scene.is_up = lambda _, probe_count: probe_count % 2 == 0 or probe_count > 60
    async with scene.watching(names, stderr, interval="100ms"):
        await until("the switches", 40, lambda: all(len(scene.probes[name]) > 60 for name in names))
        lines = after_flapping()
        assert await scene.stop(within=3) == 0
    return lines()


async def the_lines_that_are_dropped_are_counted():
    with open("flapping.log", "w") as log, open("flapping.log") as written:
        in_file = await flap_and_stop(log, lambda: lambda: written.read().splitlines())
    assert len(in_file) == 1 + 200 * 61, len(in_file)

    reader, pipe = full_pipe()
    *kept, last = await flap_and_stop(pipe, lambda: read_lines(reader))
    assert (len(kept), last) == (10_000, f"log lines dropped: {len(in_file) - 10_000}"), (len(kept), last)

    # The links take turns in no fixed order, but each one's lines are the first of those in the file.
    for name in {line.split()[0] for line in in_file}:
        of_link, expected = ([line for line in log if line.startswith(f"{name} ")] for log in (kept, in_file))
        assert of_link == expected[:len(of_link)], name


async def a_stop_with_a_hung_pager_finishes(is_read_late):
    scene, (reader, pipe) = Scene(), full_pipe()
    scene.is_up, scene.pager_hangs = lambda *_: False, True
    async with scene.watching(["leeds"], pipe):
        await until("two probes", 20, lambda: len(scene.probes["leeds"]) >= 2)
        stopping = asyncio.create_task(scene.stop(within=11.5))
        if is_read_late:
            await asyncio.sleep(6)
            lines = read_lines(reader)
        assert await stopping == 1

    if is_read_late:
        assert lines()[-1].startswith("the pager may not know that leeds was down at "), lines()


# Each of these returns a standard error that takes nothing. If it can be made to flow again, it
# also returns a function that does so, and starts reading it.
def stalled_pipe():
    reader, pipe = full_pipe()
    return pipe, lambda: read_lines(reader)


def stalled_socket(ends):
    reader, writer = (end.detach() for end in ends)
    return fill(writer), lambda: read_lines(reader)


def stalled_unix_socket():
    return stalled_socket(socket.socketpair())


def stalled_tcp_socket():
    with socket.create_server(("127.0.0.1", 0)) as listener:
        writer = socket.create_connection(listener.getsockname())
        writer.setsockopt(socket.SOL_SOCKET, socket.SO_SNDBUF, 4096)
        return stalled_socket([listener.accept()[0], writer])


def paused_terminal():
    screen, terminal = pty.openpty()
    termios.tcflow(terminal, termios.TCOOFF)
    return terminal, lambda: termios.tcflow(terminal, termios.TCOON) or read_lines(screen)


# This fills up in the middle of a line, as when an ssh session hangs.
def unread_terminal():
    screen, terminal = pty.openpty()
    return terminal, lambda: read_lines(screen)


# As after su, the watcher may write to this one, but may not open it again.
def unread_foreign_terminal():
    terminal, resume = unread_terminal()
    os.fchmod(terminal, 0)
    return terminal, resume


# Makes a file's mode bind the watcher, even if the tests run as root.
def obey_file_modes():
    capbset_drop, dac_override = 24, 1
    ctypes.CDLL(None).prctl(capbset_drop, dac_override, 0, 0, 0)


def abandoned_pipe():
    reader, pipe = os.pipe()
    os.close(reader)
    return pipe, None


def full_disk():
    return os.open("/dev/full", os.O_WRONLY), None


# The long names make enough log to fill a terminal.
async def pages_and_stops_go_on(stream, flows_again):
    scene, (stderr, resume) = Scene(), stream()
    names = [f"{i}{'x' * 900}" for i in range(30)]
    async with scene.watching(names, stderr, preexec_fn=obey_file_modes):
        for states in ["up"], ["up", "down"]:
            scene.is_up = lambda *_: states[-1] == "up"
            await until(f"{states} with a {stream.__name__}", 10, lambda: scene.told == dict.fromkeys(names, states))

        lines = resume() if flows_again else None
        assert await scene.stop(within=6.5 if resume and not flows_again else 3) == 0, stream.__name__

    if flows_again:
        await until(f"the lines of a {stream.__name__}", 3, lambda: len(lines()) > 2 * len(names))
        first, *rest = lines()
        assert first == f"links to watch: {len(names)}" and len(rest) == 2 * len(names), stream.__name__
        for state, status, part in ("up", 200, rest[:len(names)]), ("down", 503, rest[len(names):]):
            assert sorted(part) == sorted(f'"{name}" is {state}: "answered {status}"' for name in names), part[0]


async def a_failure_to_start_still_exits_with_2(stream):
    stderr, _resume = stream()
    watcher = await asyncio.create_subprocess_exec(os.environ["PROGRAM"], "missing.json", stderr=stderr)
    try:
        assert await asyncio.wait_for(watcher.wait(), 8) == 2, stream.__name__
    finally:
        if watcher.returncode is None:
            watcher.kill()


async def main():
    stalled = [stalled_pipe, stalled_unix_socket, stalled_tcp_socket]
    stalled += [paused_terminal, unread_terminal, unread_foreign_terminal]
    broken = [abandoned_pipe, full_disk]
    await asyncio.gather(
        *(pages_and_stops_go_on(stream, flows_again=True) for stream in stalled),
        *(pages_and_stops_go_on(stream, flows_again=False) for stream in stalled + broken),
        *(a_failure_to_start_still_exits_with_2(stream) for stream in stalled + broken),
        a_paused_terminal_holds_up_no_page(),
        a_stop_with_a_hung_pager_finishes(is_read_late=False),
        a_stop_with_a_hung_pager_finishes(is_read_late=True),
    )

    # These keep this script busy, so they run alone.
    await a_pipe_that_is_never_read_holds_up_no_link()
    await the_lines_that_are_dropped_are_counted()


_, most_files = resource.getrlimit(resource.RLIMIT_NOFILE)
resource.setrlimit(resource.RLIMIT_NOFILE, (most_files, most_files))
asyncio.run(main())
