#!/usr/bin/env python3
# Reloads the built watcher, for what a simulation can't show: real files, limits, signals and sizes.
import asyncio
import contextlib
import datetime
import os
import signal
import time

from rig import Scene, allow_many_open_files, full_pipe, open_files, until, window

LINKS = int(os.environ.get("LINKS", 400))


async def start(scene, stderr=asyncio.subprocess.PIPE, **options):
    await scene.start(stderr, **options)
    await until("the first probe", 20, lambda: scene.probes)


# Returns what the log says of the reload.
async def reload(scene, within=5):
    async def answer():
        async for line in scene.watcher.stderr:
            if line.startswith(b"reload"):
                return line.decode().strip()

    scene.watcher.send_signal(signal.SIGUSR1)
    return await asyncio.wait_for(answer(), within)


def window_until(year, names):
    start, end = (datetime.datetime(at, 1, 1, tzinfo=datetime.timezone.utc).timestamp() for at in (2020, year))
    return window(start, end, names)


async def a_new_file_may_name_a_new_host_and_end_a_window(scene):
    scene.is_up = lambda name: name != "broken"
    scene.save(["broken", "leeds"], "1s", "5s", [window_until(9999, ["broken"])])
    await start(scene)
    scene.base = f"http://{await scene.listen(scene.serve)}"
    scene.save(["broken", "hull"], "1m", "5s")
    assert await reload(scene) == "reloaded: 1 added, 1 removed, 1 kept"
    await until("the notices", 5, lambda: scene.told("broken") and scene.told("hull"))
    assert (scene.told("broken"), scene.told("hull")) == (["down window_ended"], ["up first_probe"]), scene.notices


async def a_reload_counts_open_files(scene):
    scene.pager_status = lambda _: 503
    scene.save(["leeds", "york"], "1s", "5s")
    await start(scene, prepare=open_files(68))
    await until("leeds's second probe", 5, lambda: len(scene.probes["leeds"]) > 1)
    scene.save(["leeds", "york", "hull"], "1s", "5s")
    assert await reload(scene) == "reload refused: these links need 70 open files, and the limit is 68"
    scene.save(["york", "hull"], "1s", "5s")
    assert await reload(scene) == (
        "reload refused: these links, and 1 removed with unsent notices, need 69 open files, and the limit is 68")

    scene.pager_status = lambda _: 202
    await until("leeds's notice", 20, lambda: scene.told("leeds"))
    await asyncio.sleep(0.5)
    assert await reload(scene) == "reloaded: 1 added, 1 removed, 1 kept"


async def a_read_that_hangs_holds_up_no_probe_or_stop(scene):
    scene.save(["leeds"], "100ms", "5s")
    await start(scene)
    os.remove(scene.config)
    os.mkfifo(scene.config)
    scene.watcher.send_signal(signal.SIGUSR1)
    await until("more probes", 10, lambda: len(scene.probes["leeds"]) > 15)
    assert await scene.stop(within=2) == 0
    assert b"reload" not in await scene.watcher.stderr.read()


async def thousands_of_new_urls_hold_up_no_probe_or_stop(scene):
    scene.save(["leeds"], "100ms", "5s")
    await start(scene)
    scene.save([f"new{i}" for i in range(6000)], "0s", "5s")
    assert (await reload(scene, within=60)).startswith('reload refused: "probe.interval"')
    assert max([*scene.gaps(["leeds"]), time.monotonic() - scene.probes["leeds"][-1]]) < 1

    scene.save([f"newer{i}" for i in range(6000)], "0s", "5s")
    scene.watcher.send_signal(signal.SIGUSR1)
    await asyncio.sleep(0.3)
    assert await scene.stop(within=2) == 0


async def the_signal_does_nothing_at_any_point_of_a_stop(scene):
    # With a stalled log and a name that doesn't resolve, Stet itself waits after main has returned.
    reader, pipe = full_pipe()
    scene.save(["leeds"], "1s", "5s", others={"york": "http://york.invalid/"})
    await start(scene, stderr=pipe)
    await until("york's notice", 20, lambda: scene.told("york"))
    scene.watcher.terminate()
    deadline = time.monotonic() + 15
    with contextlib.suppress(ProcessLookupError):
        while scene.watcher.returncode is None and time.monotonic() < deadline:
            os.kill(scene.watcher.pid, signal.SIGUSR1)
            await asyncio.sleep(0.01)
    assert await asyncio.wait_for(scene.watcher.wait(), 1) == 0, scene.watcher.returncode
    os.close(reader)


async def a_large_file_is_reloaded_promptly_and_delays_no_probe(scene):
    names = [f"site{i}" for i in range(LINKS)]
    interval = max(1, LINKS // 1000)
    files = [[window_until(2021 + i % 2 + shift, names) for i in range(20)] for shift in (0, 1)]
    scene.save(names, f"{interval}s", "5s", files[0])
    await start(scene)
    slowest, end = 0, time.monotonic() + 5 * interval
    while time.monotonic() < end:
        files.reverse()
        await asyncio.to_thread(scene.save, names, f"{interval}s", "5s", files[0])
        for _ in ("changed", "unchanged"):
            sent = time.monotonic()
            assert await reload(scene, within=20) == f"reloaded: 0 added, 0 removed, {LINKS} kept"
            slowest = max(slowest, time.monotonic() - sent)

    assert all(scene.told(name) == ["up first_probe"] for name in names)
    gaps = scene.gaps(names)
    print(f"{LINKS} links; the slowest reload took {slowest:.2f} s, and probes were {min(gaps):.2f} to {max(gaps):.2f} s apart")
    assert slowest < 1 and max(gaps) < interval + 1


async def run(case):
    async with Scene() as scene:
        await case(scene)


async def main():
    await run(a_large_file_is_reloaded_promptly_and_delays_no_probe)
    await asyncio.gather(*map(run, [
        a_new_file_may_name_a_new_host_and_end_a_window,
        a_reload_counts_open_files,
        a_read_that_hangs_holds_up_no_probe_or_stop,
        thousands_of_new_urls_hold_up_no_probe_or_stop,
        the_signal_does_nothing_at_any_point_of_a_stop,
    ]))


allow_many_open_files()
asyncio.run(main())
