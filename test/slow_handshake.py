#!/usr/bin/env python3
# Runs the built watcher against https sites that accept a connection at once, and begin their TLS
# handshake late. A simulated site can't do that.
import asyncio
import contextlib
import socket
import time

from tls_support import read_request, response, server_context, start_watcher

NEVER = 60
context = server_context(".")


async def first_notice(timeout, delay):
    notices = asyncio.Queue()

    async def answer(reader, writer):
        with contextlib.closing(writer):
            if notice := await read_request(reader):
                notices.put_nowait((notice["state"], notice["reason"], time.monotonic()))
            writer.write(response(200))

    pager = await asyncio.start_server(answer, "127.0.0.1", 0)
    site = socket.create_server(("127.0.0.1", 0))
    site.setblocking(False)
    watcher = start_watcher(
        ".", f"{timeout}-{delay}", f"http://127.0.0.1:{pager.sockets[0].getsockname()[1]}",
        {"interval": "60s", "timeout": f"{timeout}s"}, {"leeds": f"https://127.0.0.1:{site.getsockname()[1]}/"})
    try:
        loop = asyncio.get_running_loop()
        connection, _ = await asyncio.wait_for(loop.sock_accept(site), 20)
        connected = time.monotonic()

        async def begin_late():
            await asyncio.sleep(delay)
            protocol = asyncio.StreamReaderProtocol(asyncio.StreamReader(), answer)
            await loop.connect_accepted_socket(lambda: protocol, connection, ssl=context)

        handshake = asyncio.create_task(begin_late())
        state, reason, heard = await asyncio.wait_for(notices.get(), 35)
        handshake.cancel()
        return state, reason, heard - connected
    finally:
        watcher.kill()
        watcher.wait()


async def expect(timeout, delay, state, after):
    found = await first_notice(timeout, delay)
    assert found[:2] == (state, "first_probe") and abs(found[2] - after) < 1.5, (timeout, delay, found)


async def main():
    await asyncio.gather(
        expect(timeout=30, delay=12, state="up", after=12),
        expect(timeout=30, delay=20, state="up", after=20),
        expect(timeout=15, delay=NEVER, state="down", after=15),
        expect(timeout=3, delay=NEVER, state="down", after=3),
        expect(timeout=30, delay=NEVER, state="down", after=25),  # README.md's limit for a handshake
    )


asyncio.run(main())
