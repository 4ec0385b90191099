#!/usr/bin/env python3
# Reloads the built watcher, for what a simulation can't show: real files, limits, signals and sizes.
import asyncio
import collections
import contextlib
import json
import os
import re
import resource
import signal
import tempfile
import time

LINKS = int(os.environ.get("LINKS", 400))


class Scene:
    """The sites, the pager and one watcher."""

    def __init__(self, folder):
        self.path = f"{folder}/links.json"
        self.pager_status = 202
        self.probes = collections.defaultdict(list)
        self.told = collections.defaultdict(list)
        self.answers = asyncio.Queue()

    async def serve(self, reader, writer):
        with contextlib.suppress(asyncio.IncompleteReadError, ConnectionError), contextlib.closing(writer):
            head = (await reader.readuntil(b"\r\n\r\n")).decode()
            name = head.split()[1][1:]
            if name != "notices":
                self.probes[name].append(time.monotonic())
                status = 503 if name == "broken" else 200
            else:
                notice = json.loads(await reader.readexactly(int(re.search(r"(?i)content-length: (\d+)", head)[1])))
                status = self.pager_status
                if status == 202:
                    self.told[notice["link"]].append(f"{notice['state']} {notice['reason']}")
            writer.write(f"HTTP/1.1 {status} X\r\ncontent-length: 0\r\nconnection: close\r\n\r\n".encode())

    async def new_server(self):
        server = await asyncio.start_server(self.serve, "127.0.0.1", 0, backlog=4096)
        self.base = f"http://127.0.0.1:{server.sockets[0].getsockname()[1]}"

    # Saves as an editor does, by renaming a new file over the old one.
    def save(self, names, windows=(), interval="1s"):
        with open(f"{self.path}.new", "w") as file:
            json.dump({
                "probe": {"interval": interval, "timeout": "5s"},
                "damping": {"penalty": 1000, "half_life": "15m", "suppress_above": 2500, "resume_below": 750},
                "links": [{"name": name, "url": f"{self.base}/{name}"} for name in names],
                "windows": windows,
            }, file)
        os.rename(f"{self.path}.new", self.path)

    async def start(self, stderr=asyncio.subprocess.PIPE, **options):
        settings = {"PAGER_URL": self.base, "PAGER_TOKEN": "placeholder-token"}
        self.watcher = await asyncio.create_subprocess_exec(
            os.environ["PROGRAM"], self.path, env={**os.environ, **settings}, stderr=stderr, **options)
        if self.watcher.stderr:
            self.reading = asyncio.create_task(self.read_log())
        await until("the first probe", 20, lambda: self.probes)

    async def read_log(self):
        async for line in self.watcher.stderr:
            if line.startswith(b"reload"):
                self.answers.put_nowait(line.decode().strip())

    async def reload(self, within=5):
        self.watcher.send_signal(signal.SIGUSR1)
        return await asyncio.wait_for(self.answers.get(), within)


async def until(what, seconds, test):
    deadline = time.monotonic() + seconds
    while not test():
        assert time.monotonic() < deadline, f"waited {seconds} s for {what}"
        await asyncio.sleep(0.02)


def window(year_of_end, names):
    return {"start": "2020-01-01T00:00:00Z", "end": f"{year_of_end}-01-01T00:00:00Z", "links": names}


async def a_new_file_may_name_a_new_host_and_end_a_window(scene):
    scene.save(["broken", "leeds"], [window(9999, ["broken"])])
    await scene.start()
    await scene.new_server()
    scene.save(["broken", "hull"], interval="1m")
    assert await scene.reload() == "reloaded: 1 added, 1 removed, 1 kept"
    await until("the notices", 5, lambda: scene.told["broken"] and scene.told["hull"])
    assert (scene.told["broken"], scene.told["hull"]) == (["down window_ended"], ["up first_probe"]), scene.told


async def a_reload_counts_open_files(scene):
    scene.pager_status = 503
    scene.save(["leeds", "york"])
    await scene.start(preexec_fn=lambda: resource.setrlimit(resource.RLIMIT_NOFILE, (68, 68)))
    await until("leeds's second probe", 5, lambda: len(scene.probes["leeds"]) > 1)
    scene.save(["leeds", "york", "hull"])
    assert await scene.reload() == "reload refused: these links need 70 open files, and the limit is 68"
    scene.save(["york", "hull"])
    assert await scene.reload() == (
        "reload refused: these links, and 1 removed with unsent notices, need 69 open files, and the limit is 68")

    scene.pager_status = 202
    await until("leeds's notice", 20, lambda: scene.told["leeds"])
    await asyncio.sleep(0.5)
    assert await scene.reload() == "reloaded: 1 added, 1 removed, 1 kept"


async def a_read_that_hangs_holds_up_no_probe_or_stop(scene):
    scene.save(["leeds"], interval="100ms")
    await scene.start()
    os.remove(scene.path)
    os.mkfifo(scene.path)
    scene.watcher.send_signal(signal.SIGUSR1)
    await until("more probes", 10, lambda: len(scene.probes["leeds"]) > 15)
    scene.watcher.terminate()
    assert await asyncio.wait_for(scene.watcher.wait(), 2) == 0
    await scene.reading
    assert scene.answers.empty()


async def thousands_of_new_urls_hold_up_no_probe_or_stop(scene):
    scene.save(["leeds"], interval="100ms")
    await scene.start()
    scene.save([f"new{i}" for i in range(6000)], interval="0s")
    assert (await scene.reload(within=60)).startswith('reload refused: "probe.interval"')
    times = scene.probes["leeds"] + [time.monotonic()]
    assert max(after - before for before, after in zip(times, times[1:])) < 1

    scene.save([f"newer{i}" for i in range(6000)], interval="0s")
    scene.watcher.send_signal(signal.SIGUSR1)
    await asyncio.sleep(0.3)
    scene.watcher.terminate()
    assert await asyncio.wait_for(scene.watcher.wait(), 2) == 0


async def the_signal_does_nothing_at_any_point_of_a_stop(scene):
    # With a stalled log and a name that doesn't resolve, Stet itself waits after main has returned.
    reader, writer = os.pipe()
    os.set_blocking(writer, False)
    with contextlib.suppress(BlockingIOError):
        while True:
            os.write(writer, b"\n" * 4096)
    os.set_blocking(writer, True)

    scene.save(["leeds"])
    with open(scene.path, "r+") as file:
        config = json.load(file)
        config["links"].append({"name": "york", "url": "http://york.invalid/"})
        file.seek(0)
        json.dump(config, file)

    await scene.start(stderr=writer)
    await until("york's notice", 20, lambda: scene.told["york"])
    scene.watcher.terminate()
    deadline = time.monotonic() + 15
    with contextlib.suppress(ProcessLookupError):
        while scene.watcher.returncode is None and time.monotonic() < deadline:
            os.kill(scene.watcher.pid, signal.SIGUSR1)
            await asyncio.sleep(0.01)
    assert await asyncio.wait_for(scene.watcher.wait(), 1) == 0, scene.watcher.returncode
    os.close(reader)


async def a_large_file_is_reloaded_promptly_and_delays_no_probe(scene):
    names = [f"site{i}" for i in range(LINKS)]
    interval = max(1, LINKS // 1000)
    files = [[window(2021 + i % 2 + shift, names) for i in range(20)] for shift in (0, 1)]
    scene.save(names, files[0], f"{interval}s")
    await scene.start()
    slowest, end = 0, time.monotonic() + 5 * interval
    while time.monotonic() < end:
        files.reverse()
        await asyncio.to_thread(scene.save, names, files[0], f"{interval}s")
        for _ in ("changed", "unchanged"):
            sent = time.monotonic()
            assert await scene.reload(within=20) == f"reloaded: 0 added, 0 removed, {LINKS} kept"
            slowest = max(slowest, time.monotonic() - sent)

    assert all(scene.told[name] == ["up first_probe"] for name in names)
    gaps = [after - before for times in scene.probes.values() for before, after in zip(times, times[1:])]
    print(f"{LINKS} links; the slowest reload took {slowest:.2f} s, and probes were {min(gaps):.2f} to {max(gaps):.2f} s apart")
    assert slowest < 1 and max(gaps) < interval + 1


async def run(case):
    with tempfile.TemporaryDirectory(dir=".") as folder:
        scene = Scene(folder)
        await scene.new_server()
        try:
            await case(scene)
        finally:
            if scene.watcher.returncode is None:
                scene.watcher.kill()
            await scene.watcher.wait()


async def main():
    await run(a_large_file_is_reloaded_promptly_and_delays_no_probe)
    await asyncio.gather(*map(run, [
        a_new_file_may_name_a_new_host_and_end_a_window,
        a_reload_counts_open_files,
        a_read_that_hangs_holds_up_no_probe_or_stop,
        thousands_of_new_urls_hold_up_no_probe_or_stop,
        the_signal_does_nothing_at_any_point_of_a_stop,
    ]))


asyncio.run(main())
