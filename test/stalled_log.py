#!/usr/bin/env python3
# Runs the built watcher with a standard error that takes nothing, for a while or for good.
import asyncio
import contextlib
import ctypes
import os
import pty
import socket
import termios

from rig import Scene, allow_many_open_files, fill, full_pipe, until


async def start(scene, names, stderr, interval="1s", **options):
    scene.save(names, interval, "30s")
    await scene.start(stderr, **options)


# Starts reading, and returns a function that gives the lines so far, without the empty ones of `fill`.
def read_lines(descriptor):
    seen = bytearray()

    def read():
        with contextlib.suppress(BlockingIOError):
            while chunk := os.read(descriptor, 1 << 16):
                seen.extend(chunk)
        return [line for line in seen.decode().splitlines() if line]

    os.set_blocking(descriptor, False)
    asyncio.get_running_loop().add_reader(descriptor, read)
    return read


async def a_paused_terminal_holds_up_no_page():
    keyboard, terminal = pty.openpty()
    lines = read_lines(keyboard)
    async with Scene() as scene:
        await start(scene, ["leeds", "york"], terminal)
        await until("the first lines", 20, lambda: len(lines()) == 3)
        os.write(keyboard, b"\x13")  # Ctrl-S
        await asyncio.sleep(1)
        for down in ["leeds"], ["leeds", "york"]:
            scene.is_up = lambda name: name not in down
            await until(f"{down[-1]}'s page", 3, lambda: scene.told(down[-1]) == ["up first_probe", "down switched"])

        assert len(lines()) == 3, lines()
        os.write(keyboard, b"\x11")  # Ctrl-Q
        await until("the waiting lines", 2, lambda: len(lines()) >= 5)
        assert await scene.stop(within=2) == 0
        assert [line.split(":")[0] for line in lines()[3:]] == ['"leeds" is down', '"york" is down'], lines()


async def a_pipe_that_is_never_read_holds_up_no_link():
    _, pipe = full_pipe()
    names = [f"site{i}" for i in range(1500)]
    async with Scene() as scene:
        await start(scene, names, pipe)
        await until("five probes of each link", 20, lambda: all(len(scene.probes[name]) >= 5 for name in names))
        assert await scene.stop(within=6.5) == 0

    assert {name: scene.told(name) for name in scene.notices} == {name: ["up first_probe"] for name in names}
    longest = max(scene.gaps(names))
    assert longest < 3, longest


# Each link logs 60 states, and that it's flapping.
async def flap_and_stop(stderr, after_flapping):
    names = [f"site{i}" for i in range(200)]
    async with Scene() as scene:
        scene.is_up = lambda name: len(scene.probes[name]) % 2 == 0 or len(scene.probes[name]) > 60
        await start(scene, names, stderr, interval="100ms")
        await until("the switches", 40, lambda: all(len(scene.probes[name]) > 60 for name in names))
        lines = after_flapping()
        assert await scene.stop(within=3) == 0
    return lines()


async def the_lines_that_are_dropped_are_counted():
    with open("flapping.log", "w") as log, open("flapping.log") as written:
        in_file = await flap_and_stop(log, lambda: lambda: written.read().splitlines())
    assert len(in_file) == 1 + 200 * 61, len(in_file)

    reader, pipe = full_pipe()
    *kept, last = await flap_and_stop(pipe, lambda: read_lines(reader))
    assert (len(kept), last) == (10_000, f"log lines dropped: {len(in_file) - 10_000}"), (len(kept), last)

    # The links take turns in no fixed order, but each one's lines are the first of those in the file.
    for name in {line.split()[0] for line in in_file}:
        of_link, expected = ([line for line in log if line.startswith(f"{name} ")] for log in (kept, in_file))
        assert of_link == expected[:len(of_link)], name


async def a_stop_with_a_hung_pager_finishes(is_read_late):
    reader, pipe = full_pipe()
    async with Scene() as scene:
        scene.is_up, scene.pager_status = lambda _: False, lambda _: None
        await start(scene, ["leeds"], pipe)
        await until("two probes", 20, lambda: len(scene.probes["leeds"]) >= 2)
        stopping = asyncio.create_task(scene.stop(within=11.5))
        if is_read_late:
            await asyncio.sleep(6)
            lines = read_lines(reader)
        assert await stopping == 1

    if is_read_late:
        assert lines()[-1].startswith("the pager may not know that leeds was down at "), lines()


# Each of these returns a standard error that takes nothing. If it can be made to flow again, it
# also returns a function that does so, and starts reading it.
def stalled_pipe():
    reader, pipe = full_pipe()
    return pipe, lambda: read_lines(reader)


def stalled_socket(ends):
    reader, writer = (end.detach() for end in ends)
    return fill(writer), lambda: read_lines(reader)


def stalled_unix_socket():
    return stalled_socket(socket.socketpair())


def stalled_tcp_socket():
    with socket.create_server(("127.0.0.1", 0)) as listener:
        writer = socket.create_connection(listener.getsockname())
        writer.setsockopt(socket.SOL_SOCKET, socket.SO_SNDBUF, 4096)
        return stalled_socket([listener.accept()[0], writer])


def paused_terminal():
    screen, terminal = pty.openpty()
    termios.tcflow(terminal, termios.TCOOFF)
    return terminal, lambda: termios.tcflow(terminal, termios.TCOON) or read_lines(screen)


# This fills up in the middle of a line, as when an ssh session hangs.
def unread_terminal():
    screen, terminal = pty.openpty()
    return terminal, lambda: read_lines(screen)


# As after su, the watcher may write to this one, but may not open it again.
def unread_foreign_terminal():
    terminal, resume = unread_terminal()
    os.fchmod(terminal, 0)
    return terminal, resume


# Makes a file's mode bind the watcher, even if the tests run as root.
def obey_file_modes():
    capbset_drop, dac_override = 24, 1
    ctypes.CDLL(None).prctl(capbset_drop, dac_override, 0, 0, 0)


def abandoned_pipe():
    reader, pipe = os.pipe()
    os.close(reader)
    return pipe, None


def full_disk():
    return os.open("/dev/full", os.O_WRONLY), None


# The long names make enough log to fill a terminal.
async def pages_and_stops_go_on(stream, flows_again):
    stderr, resume = stream()
    names = [f"{i}{'x' * 900}" for i in range(30)]
    async with Scene() as scene:
        await start(scene, names, stderr, prepare=obey_file_modes)
        for told in ["up first_probe"], ["up first_probe", "down switched"]:
            scene.is_up = lambda _: told[-1].startswith("up")
            await until(f"{told} with a {stream.__name__}", 10, lambda: all(scene.told(name) == told for name in names))

        lines = resume() if flows_again else None
        assert await scene.stop(within=6.5 if resume and not flows_again else 3) == 0, stream.__name__

    if flows_again:
        await until(f"the lines of a {stream.__name__}", 3, lambda: len(lines()) > 2 * len(names))
        first, *rest = lines()
        assert first == f"links to watch: {len(names)}" and len(rest) == 2 * len(names), stream.__name__
        for state, status, part in ("up", 200, rest[:len(names)]), ("down", 503, rest[len(names):]):
            assert sorted(part) == sorted(f'"{name}" is {state}: "answered {status}"' for name in names), part[0]


async def a_failure_to_start_still_exits_with_2(stream):
    stderr, _resume = stream()
    async with Scene() as scene:
        await scene.start(stderr)  # with no file
        assert await asyncio.wait_for(scene.watcher.wait(), 8) == 2, stream.__name__


async def main():
    stalled = [stalled_pipe, stalled_unix_socket, stalled_tcp_socket]
    stalled += [paused_terminal, unread_terminal, unread_foreign_terminal]
    broken = [abandoned_pipe, full_disk]
    await asyncio.gather(
        *(pages_and_stops_go_on(stream, flows_again=True) for stream in stalled),
        *(pages_and_stops_go_on(stream, flows_again=False) for stream in stalled + broken),
        *(a_failure_to_start_still_exits_with_2(stream) for stream in stalled + broken),
        a_paused_terminal_holds_up_no_page(),
        a_stop_with_a_hung_pager_finishes(is_read_late=False),
        a_stop_with_a_hung_pager_finishes(is_read_late=True),
    )

    # These keep this script busy, so they run alone.
    await a_pipe_that_is_never_read_holds_up_no_link()
    await the_lines_that_are_dropped_are_counted()


allow_many_open_files()
asyncio.run(main())
