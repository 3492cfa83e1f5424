"""A stand-in for the payroll service, for the demo and the tests: python3 payroll.py PORT

It keeps adjustments in memory, closes no periods, and stops by itself after ten minutes.
"""
import collections
import contextlib
import json
import sys
import threading
import time
from http.server import BaseHTTPRequestHandler, ThreadingHTTPServer


class Payroll(ThreadingHTTPServer):
    request_queue_size = 64

    def __init__(self, port):
        super().__init__(("127.0.0.1", port), Handler)
        self.held = {}
        self.stalls = collections.deque()  # the seconds by which to delay the next answers
        threading.Thread(target=self.serve_forever, daemon=True).start()


class Handler(BaseHTTPRequestHandler):
    def do_POST(self):
        try:
            sent = json.loads(self.rfile.read(int(self.headers["content-length"])))
            body = json.dumps(self.server.held.setdefault(sent["id"], sent)).encode()
            with contextlib.suppress(IndexError):
                time.sleep(self.server.stalls.popleft())
            self.send_response(200)
            self.send_header("content-length", str(len(body)))
            self.end_headers()
            self.wfile.write(body)
        except (ConnectionError, TypeError, ValueError):
            pass  # The worker gave up, or was killed in the middle of its request.

    def log_message(self, *_):
        pass


if __name__ == "__main__":
    Payroll(int(sys.argv[1]))
    time.sleep(600)
