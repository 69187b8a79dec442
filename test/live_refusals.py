#!/usr/bin/env python3
"""Runs the built proxy against a device that answers a large write without reading it."""
import json
import time

from socket_rig import (
    QUEUE_FULL, Device, answer, call, get, history, proxy_for, read_head, stand_at, wait_until,
)

CLOSE = "connection: close\r\n"


def write_of(size):
    return json.dumps({"op": "write", "data": "A" * size})


WRITE = write_of(1_398_104)  # 1 MiB, in base64.


def device_that_reads_no_body(status, closes_after, headers=CLOSE):
    def serve(connection, stream):
        read_head(stream)
        connection.sendall(answer(status, QUEUE_FULL, headers))
        time.sleep(closes_after)

    return Device(serve)


def test_busy_answer():
    with proxy_for(device_that_reads_no_body(429, closes_after=60)):
        stand_at(20, window_ms=60_000)
        assert call("POST", "/commands", WRITE, timeout=1) == (429, QUEUE_FULL)
        wait_until(lambda: get("/status")["depth"] == 10, seconds=1)
        assert get("/status")["in_flight"] == 0
        wait_until(lambda: len(history()) == 4, seconds=5)
        assert history()[0]["busy"] and history()[0]["window"]["samples"] == 0, history()


def test_other_refusal():
    with proxy_for(device_that_reads_no_body(507, closes_after=60)):
        stand_at(20)
        assert call("POST", "/commands", WRITE, timeout=1) == (507, QUEUE_FULL)
        time.sleep(3)
        assert get("/status")["depth"] == 20 and len(history()) == 3, history()


def test_success():
    for write, closes_after, headers in [(WRITE, 2, CLOSE), (write_of(1_900_000), 0.2, "")]:
        with proxy_for(device_that_reads_no_body(200, closes_after, headers)):
            stand_at(20)
            assert call("POST", "/commands", write)[0] == 502


test_busy_answer()
test_other_refusal()
test_success()
