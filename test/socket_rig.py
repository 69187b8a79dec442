"""A device on plain sockets, and a fresh proxy for it. It's shared by the scripts beside it."""
import contextlib
import http.client
import json
import os
import socket
import subprocess
import tempfile
import threading
import time
from concurrent.futures import ThreadPoolExecutor

PORT = int(os.environ["PORT"])
QUEUE_FULL = b'{"error":"queue full"}'


def answer(status, body, headers=""):
    head = f"HTTP/1.1 {status} X\r\ncontent-type: application/json\r\n{headers}"
    return f"{head}content-length: {len(body)}\r\n\r\n".encode() + body


def read_head(stream):
    """Returns the size of the next command, or None if the proxy has closed the connection."""
    if not stream.readline():
        return None
    return int(http.client.parse_headers(stream)["content-length"])


class Device:
    """Passes each connection to `serve`, with `workers` at once. The rest wait to be accepted."""

    def __init__(self, serve, workers=1000):
        self.listener = socket.create_server(("127.0.0.1", 0), backlog=128)
        # A small buffer, so that the system can't take a large command on the device's behalf.
        self.listener.setsockopt(socket.SOL_SOCKET, socket.SO_RCVBUF, 65_536)
        self.serve = serve
        self.free_workers = threading.Semaphore(workers)
        threading.Thread(target=self.listen, daemon=True).start()

    def listen(self):
        while self.free_workers.acquire():
            threading.Thread(target=self.work, args=[self.accept()], daemon=True).start()

    def accept(self):
        return self.listener.accept()[0]

    def work(self, connection):
        with connection, connection.makefile("rb") as stream, contextlib.suppress(ConnectionError):
            self.serve(connection, stream)
        self.free_workers.release()


def call(method, path, body=None, timeout=20):
    connection = http.client.HTTPConnection("127.0.0.1", PORT, timeout=timeout)
    with contextlib.closing(connection):
        connection.request(method, path, body, {"content-type": "application/json"})
        reply = connection.getresponse()
        return reply.status, reply.read()


def get(path):
    status, body = call("GET", path)
    assert status == 200, (path, status, body)
    return json.loads(body)


def configure(**settings):
    assert call("PATCH", "/settings", json.dumps(settings))[0] == 200


def stand_at(depth, **settings):
    """Brings a fresh proxy to this depth, with bounds of 1 and 64 unless others are given."""
    configure(floor=depth, ceiling=depth)
    configure(**{"floor": 1, "ceiling": 64, **settings})
    # These two changes and `proxy_for`'s each have an entry, which is saved after the reply.
    wait_until(lambda: len(history()) == 3, seconds=5)


def history():
    """Returns the entries, newest first."""
    return get("/history?limit=1000")["entries"]


def wait_until(condition, seconds):
    deadline = time.monotonic() + seconds
    while not condition():
        assert time.monotonic() < deadline, get("/status")
        time.sleep(0.02)


def environment_with(**variables):
    """Returns this script's environment with those changes. None unsets a variable."""
    return {name: value for name, value in {**os.environ, **variables}.items() if value is not None}


@contextlib.contextmanager
def proxy_for(device, **variables):
    """Runs a proxy that's allowed four cores, with no saved data and a target of 200 ms.

    If the test passes, the proxy then has to shut down cleanly.
    """
    with tempfile.TemporaryDirectory(dir=".") as folder:
        usual = {
            "DATA": os.path.join(folder, "data"),
            "DEVICE_URL": f"http://127.0.0.1:{device.listener.getsockname()[1]}/nvme0",
            "STET_CORES": "4",
        }
        environment = environment_with(**{**usual, **variables})
        proxy = subprocess.Popen([os.environ["PROGRAM"]], env=environment, stdout=subprocess.PIPE)
        try:
            assert proxy.stdout.readline().startswith(b"ready")
            configure(target_us=200_000)
            yield proxy
            proxy.terminate()
            assert proxy.wait(15) == 0
        finally:
            proxy.kill()
            proxy.wait()


def read_successfully(_client):
    reply = call("POST", "/commands", '{"op":"read"}')
    assert reply[0] == 200, reply


@contextlib.contextmanager
def steady_clients(count, send=read_successfully):
    """Has each client call `send` with its own number, again and again."""
    stop = threading.Event()

    def keep_sending(client):
        while not stop.is_set():
            send(client)

    with ThreadPoolExecutor(count) as pool:
        clients = [pool.submit(keep_sending, client) for client in range(count)]
        try:
            yield
        finally:
            stop.set()
        for client in clients:
            client.result()
