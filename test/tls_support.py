# A certificate for the scripts' https servers.
import os
import shutil
import ssl
import subprocess
import sys


# Makes a certificate for 127.0.0.1 in `folder`. Returns its path, for the watcher to trust, and a
# server's context that presents it.
def make_certificate(folder):
    if not shutil.which("openssl"):
        with open(os.environ["SKIP_FILE"], "w") as file:
            file.write("there's no openssl to make a certificate with")
        sys.exit(0)

    subprocess.run([
        "openssl", "req", "-x509", "-newkey", "ec", "-pkeyopt", "ec_paramgen_curve:P-256", "-nodes",
        "-subj", "/CN=test", "-addext", "subjectAltName=IP:127.0.0.1",
        "-addext", "basicConstraints=critical,CA:FALSE",
        "-keyout", f"{folder}/key.pem", "-out", f"{folder}/cert.pem",
    ], check=True, capture_output=True)
    context = ssl.SSLContext(ssl.PROTOCOL_TLS_SERVER)
    context.load_cert_chain(f"{folder}/cert.pem", f"{folder}/key.pem")
    return f"{folder}/cert.pem", context
