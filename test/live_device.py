#!/usr/bin/env python3
"""Runs the built proxy between real clients and a device with a queue: tuning by latency and by
busy answers, the longest sweep, and the largest commands."""
import base64
import json
import os
import threading
import time
from concurrent.futures import ThreadPoolExecutor

from socket_rig import (
    QUEUE_FULL, Device, answer, call, configure, get, history, proxy_for, read_head, stand_at,
    steady_clients, wait_until,
)

KNEE = 6
CEILING = 12
MAX_COMMAND = 2_000_000


class QueueDevice(Device):
    """Answers each command with itself, in 10 ms.

    It takes 300 ms while it has more commands than `knee`, and answers 429 at once to any that
    would take it over `capacity`.
    """

    def __init__(self, knee=float("inf"), capacity=float("inf")):
        self.knee = knee
        self.capacity = capacity
        self.lock = threading.Lock()
        self.held = 0
        self.most_held = 0
        self.refusals = 0
        super().__init__(self.answer_each)

    def answer_each(self, connection, stream):
        while (size := read_head(stream)) is not None:
            connection.sendall(self.carry_out(stream.read(size)))

    def carry_out(self, command):
        with self.lock:
            if self.held == self.capacity:
                self.refusals += 1
                return answer(429, QUEUE_FULL)
            self.held += 1
            self.most_held = max(self.most_held, self.held)
            seconds = 0.3 if self.held > self.knee else 0.01
        time.sleep(seconds)
        with self.lock:
            self.held -= 1
        return answer(200, command)


def windows():
    return [entry for entry in reversed(history()) if entry["window"]]


def test_tuning_by_latency():
    def read_own_block(client):
        command = json.dumps({"op": "read", "lba": client}).encode()
        assert call("POST", "/commands", command) == (200, command)

    def has_raised_and_cut():
        status = get("/status")
        assert status["in_flight"] <= status["depth"] <= CEILING, status
        changes = [entry["depth"] - entry["depth_before"] for entry in windows()]
        return sum(by > 0 for by in changes) >= 6 and sum(by < 0 for by in changes) >= 2

    device = QueueDevice(knee=KNEE)
    with proxy_for(device):
        configure(target_us=250_000, ceiling=CEILING, window_ms=200)
        with steady_clients(24, read_own_block):
            wait_until(has_raised_and_cut, seconds=40)
        time.sleep(1)  # The last window has to end and be saved.
        entries = windows()

    for entry in entries:
        before, p99 = entry["depth_before"], entry["window"]["p99_us"]
        if p99 < entry["target_us"]:
            assert entry["depth"] == min(before + 1, CEILING), entry
        elif p99 > entry["target_us"]:
            assert entry["depth"] == max(before // 2, 1), entry
    # A real device answers in well under a millisecond, so latency mustn't be rounded to one.
    p99s = [entry["window"]["p99_us"] for entry in entries]
    assert min(p99s) >= 10_000 and any(p99 % 1000 for p99 in p99s), p99s
    assert KNEE < device.most_held <= max(entry["depth"] for entry in entries), device.most_held


def test_tuning_by_busy_answers():
    refusals = []

    def read_or_be_refused(_client):
        reply = call("POST", "/commands", '{"op":"read"}')
        assert reply in [(200, b'{"op":"read"}'), (429, QUEUE_FULL)], reply
        if reply[0] == 429:
            refusals.append(reply)

    device = QueueDevice(capacity=8)
    with proxy_for(device):
        stand_at(32, target_us=10_000_000, window_ms=200)
        with steady_clients(32, read_or_be_refused):
            wait_until(lambda: sum(entry["busy"] for entry in windows()) >= 4, seconds=40)

        assert get("/status")["busy"] == device.refusals == len(refusals)
        for entry in windows():
            before = entry["depth_before"]
            assert entry["depth"] == (before // 2 if entry["busy"] else min(before + 1, 64)), entry


def test_longest_sweep():
    def is_back_to_tuning():
        status = get("/status")
        return status["sweep"] is None and status["depth"] == 5

    wanted = {"depths": list(range(1, 33)), "step_ms": 100, "label": "é" * 100}
    with proxy_for(QueueDevice(knee=KNEE)), ThreadPoolExecutor(24) as pool:
        stand_at(5, target_us=250_000, ceiling=32, window_ms=60_000)
        before = history()
        assert call("POST", "/sweeps", json.dumps(wanted))[0] == 201
        statuses = pool.map(lambda _: call("POST", "/commands", '{"op":"write"}')[0], range(120))
        assert list(statuses) == [200] * 120
        wait_until(is_back_to_tuning, seconds=40)
        sweep = get("/sweeps/1")
        assert history() == before

    steps = sweep["steps"]
    assert sweep["state"] == "done" and [step["depth"] for step in steps] == wanted["depths"], sweep
    assert sum(step["completed"] for step in steps) == 120, steps
    for step in steps:
        assert step["most_in_flight"] <= step["depth"] and step["failed"] == 0, step
        assert step["per_second"] == step["completed"] * 1_000_000 // step["elapsed_us"], step
        assert step["p99_us"] == step["write_p99_us"] and step["read_p99_us"] is None, step

    rates = {
        step["depth"]: step["per_second"]
        for step in steps
        if step["most_in_flight"] == step["depth"] and step["p99_us"] <= sweep["target_us"]
    }
    near_best = [depth for depth, rate in rates.items() if 20 * rate >= 19 * max(rates.values())]
    assert sweep["recommended"] == min(near_best, default=None) and sweep["needs_more_load"], sweep


def test_largest_commands():
    data = base64.b64encode(os.urandom(1_499_000)).decode()
    command = json.dumps({"op": "write", "lba": 0, "data": data}).encode().ljust(MAX_COMMAND)
    with proxy_for(QueueDevice(knee=KNEE)), ThreadPoolExecutor(16) as pool:
        stand_at(8, window_ms=60_000)
        for reply in pool.map(lambda _: call("POST", "/commands", command), range(16)):
            assert reply == (200, command), reply[0]
        assert call("POST", "/commands", command + b" ")[0] == 413

    with proxy_for(QueueDevice(capacity=0)):
        assert call("POST", "/commands", command) == (429, QUEUE_FULL)
        assert get("/status")["busy"] == 1


test_tuning_by_latency()
test_tuning_by_busy_answers()
test_longest_sweep()
test_largest_commands()
