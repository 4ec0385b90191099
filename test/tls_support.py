# What the scripts that run the built watcher against real https servers share.
import datetime
import json
import os
import re
import shutil
import ssl
import subprocess
import sys


# Makes a certificate for 127.0.0.1 in `folder`, and returns a server's context that presents it.
def server_context(folder):
    if not shutil.which("openssl"):
        with open(os.environ["SKIP_FILE"], "w") as file:
            file.write("there's no openssl to make a certificate with")
        sys.exit(0)

    subprocess.run([
        "openssl", "req", "-x509", "-newkey", "ec", "-pkeyopt", "ec_paramgen_curve:P-256", "-nodes",
        "-subj", "/CN=test", "-addext", "subjectAltName=IP:127.0.0.1",
        "-addext", "basicConstraints=critical,CA:FALSE",
        "-keyout", f"{folder}/key.pem", "-out", f"{folder}/cert.pem",
    ], check=True, capture_output=True)
    context = ssl.SSLContext(ssl.PROTOCOL_TLS_SERVER)
    context.load_cert_chain(f"{folder}/cert.pem", f"{folder}/key.pem")
    return context


# Starts a watcher that trusts the certificate in `folder`, and logs to a file there.
def start_watcher(folder, name, pager_url, probe, urls, windows=()):
    def moment(seconds):
        return datetime.datetime.fromtimestamp(seconds, datetime.timezone.utc).isoformat()

    with open(f"{folder}/{name}.json", "w") as file:
        json.dump({
            "probe": probe,
            "damping": {"penalty": 1000, "half_life": "15m", "suppress_above": 2500, "resume_below": 750},
            "links": [{"name": link, "url": url} for link, url in urls.items()],
            "windows": [{"start": moment(start), "end": moment(end)} for start, end in windows],
        }, file)

    settings = {"PAGER_URL": pager_url, "PAGER_TOKEN": "placeholder-token", "SSL_CERT_FILE": f"{folder}/cert.pem"}
    with open(f"{folder}/{name}.log", "w") as log:
        return subprocess.Popen(
            [os.environ["PROGRAM"], f"{folder}/{name}.json"], env={**os.environ, **settings}, stderr=log)


# Reads a request, and returns the notice that it posts, or None for a probe.
async def read_request(reader):
    head = (await reader.readuntil(b"\r\n\r\n")).decode()
    if head.startswith("POST"):
        return json.loads(await reader.readexactly(int(re.search(r"(?i)content-length: (\d+)", head)[1])))


def response(status, headers=""):
    return f"HTTP/1.1 {status} X\r\n{headers}content-length: 0\r\nconnection: close\r\n\r\n".encode()
