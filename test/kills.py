#!/usr/bin/env python3
# Kills the built program while it posts to a real server, and checks what the next run repeats.
import hashlib
import http.server
import json
import os
import subprocess
import threading

from freight import CUSTOMERS, PROGRAM, SHIPMENTS_PER_TRIP, SMALL_QUEUE
from freight import expect_delivered_once, prepare, run, trips

posts = []
halfway = threading.Event()


class Handler(http.server.BaseHTTPRequestHandler):
    def do_POST(self):
        size = int(self.headers["content-length"])
        body = self.rfile.read(size)
        if len(body) < size:  # The kill cut this request short.
            return
        posts.append((self.headers["idempotency-key"], body))
        if len(posts) >= 300:
            halfway.set()
        self.send_response(204)
        self.end_headers()

    def log_message(self, *_):
        pass


class Server(http.server.ThreadingHTTPServer):
    request_queue_size = 128


server = Server(("127.0.0.1", int(os.environ["PORT"])), Handler)
threading.Thread(target=server.serve_forever, daemon=True).start()
prepare(trips(range(2)), os.environ["URL"] + "/status", queue_size=SMALL_QUEUE)
worker = subprocess.Popen([PROGRAM, "config.json", "killed"], stdin=open("in"))
got_halfway = halfway.wait(60)
worker.kill()
worker.wait()
assert got_halfway, "the worker didn't post its messages"

run("killed")
for key, body in posts:
    assert key.endswith(f"-{json.loads(body)['id']}-{hashlib.sha256(body).hexdigest()}"), key

# A repeat is found by its recipient and number, since another body would have another whole key.
by_number = {key.rpartition("-")[0]: body for key, body in posts}
assert len(set(posts)) == len(by_number), "a repeat had another body"
assert len(posts) - len(by_number) <= len(CUSTOMERS) + 1, "someone got more than one repeat"
expect_delivered_once(by_number.values(), 2 * SHIPMENTS_PER_TRIP)
