"""A device on plain sockets, and a fresh proxy for it. It's shared by the scripts beside it."""
import contextlib
import http.client
import json
import os
import socket
import subprocess
import tempfile
import threading
import time
from concurrent.futures import ThreadPoolExecutor

PORT = int(os.environ["PORT"])
QUEUE_FULL = b'{"error":"queue full"}'


def answer(status, body, headers=""):
    head = f"HTTP/1.1 {status} X\r\ncontent-type: application/json\r\n{headers}"
    return f"{head}content-length: {len(body)}\r\n\r\n".encode() + body


def read_head(stream):
    """Returns the size of the next command, or None if the proxy has closed the connection."""
    if not stream.readline():
        return None
    return int(http.client.parse_headers(stream)["content-length"])


class Device:
    """Passes each connection to `serve`, with `workers` at once. The rest wait to be accepted."""

    def __init__(self, serve, workers=1000):
        self.listener = socket.create_server(("127.0.0.1", 0), backlog=128)
        # A small buffer, so that the system can't take a large command on the device's behalf.
        self.listener.setsockopt(socket.SOL_SOCKET, socket.SO_RCVBUF, 65_536)
        self.serve = serve
        self.free_workers = threading.Semaphore(workers)
        threading.Thread(target=self.listen, daemon=True).start()

    def listen(self):
        while self.free_workers.acquire():
            threading.Thread(target=self.work, args=[self.accept()], daemon=True).start()

    def accept(self):
        return self.listener.accept()[0]

    def work(self, connection):
        with connection, connection.makefile("rb") as stream, contextlib.suppress(ConnectionError):
            self.serve(connection, stream)
        self.free_workers.release()


def call(method, path, body=None, timeout=20):
    connection = http.client.HTTPConnection("127.0.0.1", PORT, timeout=timeout)
    with contextlib.closing(connection):
        connection.request(method, path, body, {"content-type": "application/json"})
        reply = connection.getresponse()
        return reply.status, reply.read()


def get(path):
    status, body = call("GET", path)
    assert status == 200, (path, status, body)
    return json.loads(body)


def configure(**settings):
    assert call("PATCH", "/settings", json.dumps(settings))[0] == 200


def wait_until(condition, seconds):
    deadline = time.monotonic() + seconds
    while not condition():
        assert time.monotonic() < deadline, get("/status")
        time.sleep(0.02)


@contextlib.contextmanager
def proxy_for(device):
    """Runs a proxy that's allowed four cores, with no saved data and a target of 200 ms."""
    with tempfile.TemporaryDirectory(dir=".") as folder:
        environment = {
            **os.environ,
            "DATA": os.path.join(folder, "data"),
            "DEVICE_URL": f"http://127.0.0.1:{device.listener.getsockname()[1]}/nvme0",
            "STET_CORES": "4",
        }
        proxy = subprocess.Popen([os.environ["PROGRAM"]], env=environment, stdout=subprocess.PIPE)
        try:
            assert proxy.stdout.readline().startswith(b"ready")
            configure(target_us=200_000)
            yield proxy
        finally:
            proxy.kill()
            proxy.wait()


@contextlib.contextmanager
def steady_clients(count):
    """Has each client keep one read outstanding, which has to succeed."""
    stop = threading.Event()

    def keep_reading():
        while not stop.is_set():
            reply = call("POST", "/commands", '{"op":"read"}')
            assert reply[0] == 200, reply

    with ThreadPoolExecutor(count) as pool:
        clients = [pool.submit(keep_reading) for _ in range(count)]
        try:
            yield
        finally:
            stop.set()
        for client in clients:
            client.result()
