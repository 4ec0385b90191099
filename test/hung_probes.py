#!/usr/bin/env python3
# Checks that hung probes hold up no other link, or a stop. Half of the built watcher's links hang,
# some of them in a TLS handshake, while one outlasts its window and the pager fails each notice once.
import asyncio
import contextlib
import datetime
import os
import time

from rig import Scene, allow_many_open_files, open_files, until, window

LINKS = int(os.environ.get("LINKS", 400))


async def hang(reader, writer):
    with contextlib.suppress(ConnectionError), contextlib.closing(writer):
        await reader.read()


def fails_each_notice_once():
    tried = set()

    def status(notice):
        is_retry = notice["id"] in tried
        tried.add(notice["id"])
        return 202 if is_retry else 500

    return status


async def main():
    async with Scene() as scene:
        scene.is_up = lambda name: name != "broken"
        scene.pager_status = fails_each_notice_once()
        silent = await scene.listen(hang)

        urls = {"broken": f"{scene.base}/broken"}
        expected = {"broken": "down window_ended"}
        for i in range(LINKS // 2):
            urls[f"well{i}"] = f"{scene.base}/well{i}"
            expected[f"well{i}"] = "up first_probe"
            urls[f"hung{i}"] = f"{'https' if i % 2 else 'http'}://{silent}/"
            expected[f"hung{i}"] = "down first_probe"

        window_end = time.time() + 5
        scene.save([], "1s", "5s", [window(window_end - 65, window_end, ["broken"])], others=urls)

        # It refuses to start with too few open files, and works with the fewest that it accepts.
        enough = 2 * len(urls) + 64
        complaint = await scene.refusal(prepare=open_files(enough - 1))
        assert f"need {enough} open files" in complaint, complaint

        with open("hung_probes.log", "w") as log:
            await scene.start(log, prepare=open_files(enough))
        await until("a notice for each link", 40, lambda: all(scene.notices[name] for name in expected))

        # The hung links' second probes still have about 3 s to run.
        assert await scene.stop(within=2.5) == 0

    # The stop may have cut off a reply, and so sent that notice again.
    for name, wanted in expected.items():
        ids = {notice["id"] for notice in scene.notices[name]}
        assert len(ids) == 1 and set(scene.told(name)) == {wanted}, scene.notices[name]

    report = scene.notices["broken"][0]
    assert datetime.datetime.fromisoformat(report["at"].replace("Z", "+00:00")).timestamp() >= window_end, report

    # A link that waited for a hung one would have a gap of 5 s.
    healthy = [name for name in urls if name.startswith("well")]
    longest = max(scene.gaps(healthy))
    assert min(len(scene.probes[name]) for name in healthy) >= 4 and longest < 3, longest
    print(f"{len(urls)} links; the longest gap between a healthy link's probes was {longest:.2f} s")


allow_many_open_files()
asyncio.run(main())
