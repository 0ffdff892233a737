#!/usr/bin/env python3
"""web.py PORT [careless]: an HTTP server whose every request takes half a second.

It finishes the request in hand before it stops, unless it's careless and has no handler at all.
"""
import http.server
import signal
import sys
import time

stopping = False


def stop(_signal, _frame):
    global stopping
    stopping = True


class SlowHandler(http.server.BaseHTTPRequestHandler):
    def do_GET(self):
        time.sleep(0.5)
        if stopping:
            # Otherwise this client's next connection could be queued, and then cut off.
            self.server.server_close()
        self.send_response(204)
        self.end_headers()


if "careless" not in sys.argv:
    signal.signal(signal.SIGTERM, stop)
time.sleep(0.2)
with http.server.HTTPServer(("127.0.0.1", int(sys.argv[1])), SlowHandler) as server:
    server.timeout = 0.05
    while not stopping:
        server.handle_request()
