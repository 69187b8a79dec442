#!/usr/bin/env python3
"""Runs the built proxy against a device that answers a large write without reading it."""
import contextlib
import json
import time

from socket_rig import (
    QUEUE_FULL, Device, answer, call, configure, get, proxy_for, read_head, wait_until,
)

WRITE = json.dumps({"op": "write", "data": "A" * 1_398_104})


@contextlib.contextmanager
def proxy_at_depth_20(window_ms, status, closes_after):
    def serve(connection, stream):
        read_head(stream)
        connection.sendall(answer(status, QUEUE_FULL, "connection: close\r\n"))
        time.sleep(closes_after)

    with proxy_for(Device(serve)):
        configure(floor=20, ceiling=20)
        configure(floor=1, ceiling=64, window_ms=window_ms)
        wait_until(lambda: len(history()) == 3, seconds=5)
        yield


def history():
    return get("/history")["entries"]


def test_busy_answer():
    with proxy_at_depth_20(window_ms=60_000, status=429, closes_after=60):
        assert call("POST", "/commands", WRITE, timeout=1) == (429, QUEUE_FULL)
        wait_until(lambda: get("/status")["depth"] == 10, seconds=1)
        assert get("/status")["in_flight"] == 0
        wait_until(lambda: len(history()) == 4, seconds=5)
        assert history()[0]["busy"] and history()[0]["window"]["samples"] == 0, history()


def test_other_refusal():
    with proxy_at_depth_20(window_ms=1000, status=507, closes_after=60):
        assert call("POST", "/commands", WRITE, timeout=1) == (507, QUEUE_FULL)
        time.sleep(3)
        assert get("/status")["depth"] == 20 and len(history()) == 3, history()


def test_success():
    with proxy_at_depth_20(window_ms=1000, status=200, closes_after=2):
        assert call("POST", "/commands", WRITE)[0] == 502


test_busy_answer()
test_other_refusal()
test_success()
