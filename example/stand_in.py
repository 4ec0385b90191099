#!/usr/bin/env python3
# Plays the two sites and the pager of README.md's example for ten minutes, and prints each notice.
# leeds is always up. york flaps, and then stays down.
import http.server
import json
import threading
import time

york_statuses = iter([200, 200, 503, 200, 503, 200])


class Services(http.server.BaseHTTPRequestHandler):
    def do_GET(self):
        self.answer(next(york_statuses, 503) if self.path == "/york" else 200)

    def do_POST(self):
        notice = json.loads(self.rfile.read(int(self.headers["content-length"])))
        print(f"{notice['link']} is {notice['state']} ({notice['reason']})", flush=True)
        self.answer(202)

    def answer(self, status):
        self.send_response(status)
        self.end_headers()

    def log_message(self, *_):
        pass


server = http.server.HTTPServer(("127.0.0.1", 8080), Services)
threading.Thread(target=server.serve_forever, daemon=True).start()
time.sleep(600)
