# What the scripts share: fake sites and a pager on real sockets, and a way to run the built watcher.
import asyncio
import collections
import contextlib
import datetime
import json
import os
import resource
import tempfile
import time

TOKEN = "placeholder-token"
DAMPING = {"penalty": 1000, "half_life": "15m", "suppress_above": 2500, "resume_below": 750}

# `notice` is None for a probe.
Request = collections.namedtuple("Request", "path headers notice")


async def read_request(reader):
    first, *lines = (await reader.readuntil(b"\r\n\r\n")).decode().strip().split("\r\n")
    method, path, _ = first.split()
    headers = {name.lower(): value for name, value in (line.split(": ", 1) for line in lines)}
    body = await reader.readexactly(int(headers.get("content-length", 0)))
    return Request(path, headers, json.loads(body) if (method, path) == ("POST", "/notices") else None)


def response(status, headers=""):
    return f"HTTP/1.1 {status} X\r\n{headers}content-length: 0\r\nconnection: close\r\n\r\n".encode()


# Its times are in seconds since 1970. With no `links`, it's for all of them.
def window(start, end, links=None):
    start, end = (datetime.datetime.fromtimestamp(at, datetime.timezone.utc).isoformat() for at in (start, end))
    return {"start": start, "end": end} | ({"links": links} if links else {})


# Saves as an editor does, by renaming a new file over the old one. `urls` is by the links' names.
def write_config(path, urls, interval, timeout, windows=()):
    with open(f"{path}.new", "w") as file:
        json.dump({
            "probe": {"interval": interval, "timeout": timeout},
            "damping": DAMPING,
            "links": [{"name": name, "url": url} for name, url in urls.items()],
            "windows": windows,
        }, file)
    os.rename(f"{path}.new", path)


# Runs the built watcher, and kills it at the end of the block if it hasn't exited. `trusts` is the
# path of a certificate, and `prepare` runs in the new process before the watcher does.
@contextlib.asynccontextmanager
async def running_watcher(config, pager_url, stderr, trusts=None, prepare=None):
    settings = {"PAGER_URL": pager_url, "PAGER_TOKEN": TOKEN} | ({"SSL_CERT_FILE": trusts} if trusts else {})
    watcher = await asyncio.create_subprocess_exec(
        os.environ["PROGRAM"], config, env=os.environ | settings, stderr=stderr, preexec_fn=prepare)
    try:
        yield watcher
    finally:
        if watcher.returncode is None:
            watcher.kill()
        await watcher.wait()


# Returns a `prepare` that lets the watcher open only so many files.
def open_files(limit):
    return lambda: resource.setrlimit(resource.RLIMIT_NOFILE, (limit, limit))


def allow_many_open_files():
    open_files(resource.getrlimit(resource.RLIMIT_NOFILE)[1])()


class Scene:
    """The sites, the pager and a watcher's file. All that it starts ends with its `async with`."""

    def __init__(self):
        self.is_up = lambda name: True
        self.pager_status = lambda notice: 202  # or None, to hang
        self.probes = collections.defaultdict(list)  # by link, when each came
        self.notices = collections.defaultdict(list)  # by link, those that the pager accepted

    async def __aenter__(self):
        self.cleanups = contextlib.AsyncExitStack()
        self.folder = self.cleanups.enter_context(tempfile.TemporaryDirectory(dir="."))
        self.config = f"{self.folder}/links.json"
        self.base = self.pager_url = f"http://{await self.listen(self.serve)}"
        return self

    async def __aexit__(self, *_):
        await self.cleanups.aclose()

    # Returns the new server's host and port.
    async def listen(self, serve):
        server = await asyncio.start_server(serve, "127.0.0.1", 0, backlog=4096)
        self.cleanups.callback(server.close)
        return f"127.0.0.1:{server.sockets[0].getsockname()[1]}"

    async def serve(self, reader, writer):
        with contextlib.suppress(asyncio.IncompleteReadError, ConnectionError), contextlib.closing(writer):
            request = await read_request(reader)
            status = self.answer_post(request) if request.notice else self.answer_probe(request.path[1:])
            if status:
                writer.write(response(status))
            else:
                await reader.read()

    def answer_probe(self, name):
        self.probes[name].append(time.monotonic())
        return 200 if self.is_up(name) else 503

    def answer_post(self, request):
        if request.headers["authorization"] != f"Bearer {TOKEN}":
            return 401
        if request.headers["idempotency-key"] != request.notice["id"]:
            return 400
        status = self.pager_status(request.notice)
        if status == 202:
            self.notices[request.notice["link"]].append(request.notice)
        return status

    # Writes the file. The scene serves the sites of `names`, and `others` has any more links' urls.
    def save(self, names, interval, timeout, windows=(), others=None):
        urls = {name: f"{self.base}/{name}" for name in names} | (others or {})
        write_config(self.config, urls, interval, timeout, windows)

    async def start(self, stderr, **options):
        self.watcher = await self.cleanups.enter_async_context(
            running_watcher(self.config, self.pager_url, stderr, **options))

    # Starts a watcher that has to refuse to run, and returns what it logged.
    async def refusal(self, **options):
        await self.start(asyncio.subprocess.PIPE, **options)
        _, complaint = await asyncio.wait_for(self.watcher.communicate(), 20)
        assert self.watcher.returncode == 2, complaint
        return complaint.decode()

    # Returns the watcher's exit code.
    async def stop(self, within):
        self.watcher.terminate()
        return await asyncio.wait_for(self.watcher.wait(), within)

    def told(self, name):
        return [f"{notice['state']} {notice['reason']}" for notice in self.notices[name]]

    # Returns the seconds between each of these links' probes and its next.
    def gaps(self, names):
        return [after - before for name in names for before, after in zip(self.probes[name], self.probes[name][1:])]


async def until(what, seconds, test):
    deadline = time.monotonic() + seconds
    while not test():
        assert time.monotonic() < deadline, f"waited {seconds} s for {what}"
        await asyncio.sleep(0.02)


# Fills a stream with empty lines, so that it takes no more until it's read.
def fill(descriptor):
    os.set_blocking(descriptor, False)
    with contextlib.suppress(BlockingIOError):
        while True:
            os.write(descriptor, b"\n" * 4096)
    os.set_blocking(descriptor, True)
    return descriptor


def full_pipe():
    reader, writer = os.pipe()
    return reader, fill(writer)
