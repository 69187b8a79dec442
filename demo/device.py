#!/usr/bin/env python3
"""A stand-in for a storage device, for the example in README.md. It listens on the given port.

It works on 4 commands at once, and takes 100 ms for each. Any more wait their turn, so a depth
over 4 only adds latency.
"""
import http.server
import sys
import time
from concurrent.futures import ThreadPoolExecutor

channels = ThreadPoolExecutor(4)


class Commands(http.server.BaseHTTPRequestHandler):
    protocol_version = "HTTP/1.1"
    disable_nagle_algorithm = True

    def do_POST(self):
        self.rfile.read(int(self.headers["content-length"]))
        channels.submit(time.sleep, 0.1).result()
        body = b'{"ok":true}\n'
        self.send_response(200)
        self.send_header("content-type", "application/json")
        self.send_header("content-length", str(len(body)))
        self.end_headers()
        self.wfile.write(body)

    def log_message(self, *_):
        pass


class Server(http.server.ThreadingHTTPServer):
    request_queue_size = 64  # The proxy may open a connection for each command at once.


Server(("127.0.0.1", int(sys.argv[1])), Commands).serve_forever()
