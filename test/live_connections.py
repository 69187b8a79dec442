#!/usr/bin/env python3
"""Runs the built proxy against devices that limit their connections."""
import json
import random
import select
import threading
import time
from concurrent.futures import ThreadPoolExecutor

from socket_rig import (
    QUEUE_FULL, Device, answer, call, configure, get, proxy_for, read_head, steady_clients,
    wait_until,
)


def serve_in_10_ms(connection, stream):
    while (size := read_head(stream)) is not None:
        stream.read(size)
        time.sleep(0.01)
        connection.sendall(answer(200, b"{}"))


def test_device_with_one_connection():
    received = []

    def serve(connection, stream):
        while (size := read_head(stream)) is not None:
            received.append(stream.read(size))
            connection.sendall(answer(200, b"{}"))

    writes = [json.dumps({"op": "write", "lba": lba}).encode() for lba in range(20)]
    with proxy_for(Device(serve, workers=1)):
        configure(ceiling=1)
        for lba, write in enumerate(writes):
            if lba == 10:
                time.sleep(3)
            assert call("POST", "/commands", write, timeout=1) == (200, b"{}")
    assert received == writes, received


def check_sweep_up_to_8(device):
    with proxy_for(device):
        configure(ceiling=8)
        with steady_clients(32):
            assert call("POST", "/sweeps", '{"depths":[1,2,4,8]}')[0] == 201
            wait_until(lambda: get("/sweeps/1")["state"] == "done", seconds=12)
        sweep = get("/sweeps/1")
        assert [step["failed"] for step in sweep["steps"]] == [0, 0, 0, 0], sweep
        assert sweep["recommended"] == 8 and not sweep["needs_more_load"], sweep
        assert get("/status")["busy"] == 0


def test_device_that_leaves_a_ninth_connection_waiting():
    check_sweep_up_to_8(Device(serve_in_10_ms, workers=8))


def test_device_that_refuses_a_ninth_connection():
    room = threading.Semaphore(8)

    def serve(connection, stream):
        if room.acquire(blocking=False):
            serve_in_10_ms(connection, stream)
            room.release()
        else:
            stream.read(read_head(stream))
            connection.sendall(answer(429, QUEUE_FULL, "connection: close\r\n"))

    check_sweep_up_to_8(Device(serve))


class CountingDevice(Device):
    """Each command scripts its own answer. Notes the most connections that the proxy had open."""

    def __init__(self):
        self.open = []
        self.most_open = 0
        super().__init__(self.follow_script)

    def accept(self):
        connection = super().accept()
        # A worker may not have noticed a close yet, so ask the system, on handles of our own.
        self.open.append(connection.dup())
        closes = select.poll()
        for handle in self.open:
            closes.register(handle, select.POLLRDHUP)
        closed = dict(closes.poll(0))
        self.open = [handle for handle in self.open if handle.fileno() not in closed]
        self.most_open = max(self.most_open, len(self.open))
        return connection

    def follow_script(self, connection, stream):
        while (size := read_head(stream)) is not None:
            script = json.loads(stream.read(size))
            time.sleep(script["seconds"])
            connection.sendall(answer(script["status"], b"{}", script["headers"]))


def draw_command(draw):
    return {
        "op": "write",
        "data": "A" * draw.choice([0, 0, 5_000, 500_000]),
        "seconds": draw.choice([0, 0.002, 0.02]),
        "status": draw.choice([200] * 12 + [302, 429, 503]),
        "headers": draw.choice(["", "", "keep-alive: timeout=60\r\n", "connection: close\r\n"]),
    }


def test_connections_never_outnumber_the_highest_depth():
    def send(command):
        assert call("POST", "/commands", json.dumps(command))[0] == command["status"]

    draw = random.Random(1)
    device = CountingDevice()
    with proxy_for(device), ThreadPoolExecutor(24) as pool:
        configure(window_ms=10)
        for highest in [1, 2, 5, 9]:
            configure(floor=highest, ceiling=highest)
            # After the longest pause, only some of the idle connections are still fit to use.
            for pause in [0, 0, 0.1, 1.2, 0]:
                time.sleep(pause)
                list(pool.map(send, [draw_command(draw) for _ in range(draw.randint(1, 60))]))
                assert device.most_open <= highest, (device.most_open, highest)
                configure(floor=draw.randint(1, highest))
    assert device.most_open == 9, device.most_open


test_connections_never_outnumber_the_highest_depth()
test_device_with_one_connection()
test_device_that_leaves_a_ninth_connection_waiting()
test_device_that_refuses_a_ninth_connection()
