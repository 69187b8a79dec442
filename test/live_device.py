#!/usr/bin/env python3
"""Runs the built proxy between real clients and a device that slows down as its queue grows."""
import base64
import http.client
import http.server
import json
import os
import socket
import subprocess
import threading
import time
from concurrent.futures import ThreadPoolExecutor

PORT = int(os.environ["PORT"])
KNEE = 6  # The device is quick with this many commands at once, and slow with more.
CEILING = 12
MAX_COMMAND = 2_000_000
QUEUE_FULL = b'{"error":"queue full"}'


class Device(http.server.BaseHTTPRequestHandler):
    protocol_version = "HTTP/1.1"
    disable_nagle_algorithm = True
    lock = threading.Lock()
    busy = 0
    most_busy = 0
    answers_unread = False
    capacity = None  # With this, it refuses a command at once while it has that many.
    refusals = 0

    def do_POST(self):
        if Device.answers_unread:
            self.wfile.write(b"HTTP/1.1 200 OK\r\ncontent-length: 2\r\n\r\n{}")
            time.sleep(0.2)  # Closing at once could destroy the answer before it's read.
            self.close_connection = True
            return

        body = self.rfile.read(int(self.headers["content-length"]))
        with Device.lock:
            is_full = Device.busy == Device.capacity
            Device.refusals += is_full
            Device.busy += not is_full
            Device.most_busy = max(Device.most_busy, Device.busy)
            is_overloaded = Device.capacity is None and Device.busy > KNEE
        if is_full:
            return self.answer(429, QUEUE_FULL)

        time.sleep(0.3 if is_overloaded else 0.01)
        with Device.lock:
            Device.busy -= 1
        self.answer(200, body)

    def answer(self, status, body):
        self.send_response(status)
        self.send_header("content-type", "application/json")
        self.send_header("content-length", str(len(body)))
        self.end_headers()
        self.wfile.write(body)

    def log_message(self, *_):
        pass


def call(method, path, body=None):
    connection = http.client.HTTPConnection("127.0.0.1", PORT, timeout=60)
    try:
        connection.request(method, path, body, {"content-type": "application/json"})
        reply = connection.getresponse()
        return reply.status, reply.read()
    finally:
        connection.close()


def get(path):
    status, body = call("GET", path)
    assert status == 200, (path, status, body)
    return json.loads(body)


def send_until(stop, client):
    command = json.dumps({"op": "read", "lba": client}).encode()
    while not stop.is_set():
        assert call("POST", "/commands", command) == (200, command)


def windows():
    return [entry for entry in reversed(get("/history?limit=1000")["entries"]) if entry["window"]]


def has_raised_and_cut():
    changes = [entry["depth"] - entry["depth_before"] for entry in windows()]
    return sum(change > 0 for change in changes) >= 6 and sum(change < 0 for change in changes) >= 2


def test_tuning():
    settings = {"target_us": 250_000, "ceiling": CEILING, "window_ms": 200}
    assert call("PATCH", "/settings", json.dumps(settings))[0] == 200
    stop = threading.Event()
    deadline = time.monotonic() + 40
    with ThreadPoolExecutor(24) as pool:
        clients = [pool.submit(send_until, stop, client) for client in range(24)]
        try:
            while not has_raised_and_cut():
                assert time.monotonic() < deadline, windows()
                status = get("/status")
                assert status["in_flight"] <= status["depth"] <= CEILING, status
                time.sleep(0.02)
        finally:
            stop.set()
        for client in clients:
            client.result()

    time.sleep(1)  # The last window has to end and be saved.
    for entry in windows():
        before, p99 = entry["depth_before"], entry["window"]["p99_us"]
        if p99 < entry["target_us"]:
            assert entry["depth"] == min(before + 1, CEILING), entry
        elif p99 > entry["target_us"]:
            assert entry["depth"] == max(before // 2, 1), entry
    # A real device answers in well under a millisecond, so latency mustn't be rounded to one.
    p99s = [entry["window"]["p99_us"] for entry in windows()]
    assert min(p99s) >= 10_000 and any(p99 % 1000 for p99 in p99s), p99s
    assert KNEE < Device.most_busy <= max(entry["depth"] for entry in windows()), Device.most_busy


def test_longest_sweep():
    assert call("PATCH", "/settings", '{"ceiling":32,"window_ms":60000}')[0] == 200
    depth = get("/status")["depth"]
    history = windows()
    wanted = {"depths": list(range(1, 33)), "step_ms": 100, "label": "é" * 100}
    assert call("POST", "/sweeps", json.dumps(wanted))[0] == 201
    with ThreadPoolExecutor(24) as pool:
        statuses = pool.map(lambda _: call("POST", "/commands", '{"op":"write"}')[0], range(120))
        assert list(statuses) == [200] * 120

    deadline = time.monotonic() + 40
    while (status := get("/status"))["sweep"] or status["depth"] != depth:
        assert time.monotonic() < deadline, status
        time.sleep(0.02)

    sweep = get("/sweeps/1")
    steps = sweep["steps"]
    assert sweep["state"] == "done" and [step["depth"] for step in steps] == wanted["depths"], sweep
    assert sum(step["completed"] for step in steps) == 120, steps
    for step in steps:
        assert step["most_in_flight"] <= step["depth"] and step["failed"] == 0, step
        assert step["per_second"] == step["completed"] * 1_000_000 // step["elapsed_us"], step
        assert step["p99_us"] == step["write_p99_us"] and step["read_p99_us"] is None, step

    rates = {
        step["depth"]: step["per_second"]
        for step in steps
        if step["most_in_flight"] == step["depth"] and step["p99_us"] <= sweep["target_us"]
    }
    near_best = [depth for depth, rate in rates.items() if 20 * rate >= 19 * max(rates.values())]
    assert sweep["recommended"] == min(near_best, default=None) and sweep["needs_more_load"], sweep
    assert windows() == history


def test_largest_commands():
    data = base64.b64encode(os.urandom(1_499_000)).decode()
    command = json.dumps({"op": "write", "lba": 0, "data": data}).encode().ljust(MAX_COMMAND)
    with ThreadPoolExecutor(16) as pool:
        for reply in pool.map(lambda _: call("POST", "/commands", command), range(16)):
            assert reply == (200, command), reply[0]
    assert call("POST", "/commands", command + b" ")[0] == 413

    Device.capacity = 0
    assert call("POST", "/commands", command) == (429, QUEUE_FULL)
    Device.capacity = None


def count_refusals(stop):
    refusals = 0
    while not stop.is_set():
        reply = call("POST", "/commands", '{"op":"read"}')
        assert reply in [(200, b'{"op":"read"}'), (429, QUEUE_FULL)], reply
        refusals += reply[0] == 429
    return refusals


def test_device_that_answers_busy():
    settings = {"target_us": 10_000_000, "floor": 32, "ceiling": 64, "window_ms": 200}
    assert call("PATCH", "/settings", json.dumps(settings))[0] == 200
    assert call("PATCH", "/settings", '{"floor":1}')[0] == 200
    time.sleep(1)  # Any earlier window has to be saved.
    earlier_windows, earlier_refusals = len(windows()), Device.refusals
    Device.capacity = 8
    stop = threading.Event()
    deadline = time.monotonic() + 40
    with ThreadPoolExecutor(32) as pool:
        clients = [pool.submit(count_refusals, stop) for _ in range(32)]
        try:
            while sum(entry["busy"] for entry in windows()[earlier_windows:]) < 4:
                assert time.monotonic() < deadline, windows()
                time.sleep(0.05)
        finally:
            stop.set()
        refusals = sum(client.result() for client in clients)
    Device.capacity = None

    assert get("/status")["busy"] == Device.refusals == earlier_refusals + refusals
    for entry in windows()[earlier_windows:]:
        before = entry["depth_before"]
        assert entry["depth"] == (before // 2 if entry["busy"] else min(before + 1, 64)), entry


def test_write_that_is_answered_unread():
    Device.answers_unread = True
    command = json.dumps({"op": "write", "lba": 0, "data": "A" * 1_900_000})
    reply = call("POST", "/commands", command)
    assert reply[0] == 502, reply
    Device.answers_unread = False


def main():
    http.server.ThreadingHTTPServer.request_queue_size = 64
    device = http.server.ThreadingHTTPServer(("127.0.0.1", 0), Device)
    # A small buffer, so that the system can't take a large command on the device's behalf.
    device.socket.setsockopt(socket.SOL_SOCKET, socket.SO_RCVBUF, 65_536)
    threading.Thread(target=device.serve_forever, daemon=True).start()
    environment = {**os.environ, "DEVICE_URL": f"http://127.0.0.1:{device.server_port}/nvme0"}
    proxy = subprocess.Popen([os.environ["PROGRAM"]], env=environment, stdout=subprocess.PIPE)
    try:
        assert proxy.stdout.readline().startswith(b"ready")
        test_tuning()
        test_longest_sweep()
        test_largest_commands()
        test_device_that_answers_busy()
        test_write_that_is_answered_unread()
    finally:
        proxy.terminate()
    assert proxy.wait(15) == 0


main()
