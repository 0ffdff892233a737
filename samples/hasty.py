#!/usr/bin/env python3
"""hasty.py PORT: an HTTP server that exits promptly with status 0, and drops the request in hand."""
import http.server
import os
import signal
import sys
import time


class SlowHandler(http.server.BaseHTTPRequestHandler):
    def do_GET(self):
        time.sleep(0.5)
        self.send_response(204)
        self.end_headers()


signal.signal(signal.SIGTERM, lambda _signal, _frame: os._exit(0))
time.sleep(0.2)
http.server.HTTPServer(("127.0.0.1", int(sys.argv[1])), SlowHandler).serve_forever()
