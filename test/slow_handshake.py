#!/usr/bin/env python3
# Runs the built watcher against https sites that accept a connection at once, and begin their TLS
# handshake late. A simulated site can't do that.
import asyncio
import socket
import subprocess
import time

from rig import Scene, until
from tls_support import make_certificate

NEVER = 60
certificate, context = make_certificate(".")


# Returns the link's first notice, and how long after the probe connected it came.
async def first_notice(timeout, delay):
    site = socket.create_server(("127.0.0.1", 0))
    site.setblocking(False)
    async with Scene() as scene:
        scene.save([], "60s", f"{timeout}s", others={"leeds": f"https://127.0.0.1:{site.getsockname()[1]}/leeds"})
        await scene.start(subprocess.DEVNULL, trusts=certificate)
        loop = asyncio.get_running_loop()
        connection, _ = await asyncio.wait_for(loop.sock_accept(site), 20)
        connected = time.monotonic()

        async def begin_late():
            await asyncio.sleep(delay)
            protocol = asyncio.StreamReaderProtocol(asyncio.StreamReader(), scene.serve)
            await loop.connect_accepted_socket(lambda: protocol, connection, ssl=context)

        handshake = asyncio.create_task(begin_late())
        await until("a notice", 35, lambda: scene.told("leeds"))
        handshake.cancel()
        return scene.told("leeds")[0], time.monotonic() - connected


async def expect(timeout, delay, state, after):
    told, took = await first_notice(timeout, delay)
    assert told == f"{state} first_probe" and abs(took - after) < 1.5, (timeout, delay, told, took)


async def main():
    await asyncio.gather(
        expect(timeout=30, delay=12, state="up", after=12),
        expect(timeout=30, delay=20, state="up", after=20),
        expect(timeout=15, delay=NEVER, state="down", after=15),
        expect(timeout=3, delay=NEVER, state="down", after=3),
        expect(timeout=30, delay=NEVER, state="down", after=25),  # README.md's limit for a handshake
    )


asyncio.run(main())
