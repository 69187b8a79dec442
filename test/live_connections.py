#!/usr/bin/env python3
"""Runs the built proxy against devices that limit their connections."""
import json
import threading
import time

from socket_rig import (
    QUEUE_FULL, Device, answer, call, configure, get, proxy_for, read_head, steady_clients,
    wait_until,
)


def serve_in_10_ms(connection, stream):
    while (size := read_head(stream)) is not None:
        stream.read(size)
        time.sleep(0.01)
        connection.sendall(answer(200, b"{}"))


def test_device_with_one_connection():
    received = []

    def serve(connection, stream):
        while (size := read_head(stream)) is not None:
            received.append(stream.read(size))
            connection.sendall(answer(200, b"{}"))

    writes = [json.dumps({"op": "write", "lba": lba}).encode() for lba in range(20)]
    with proxy_for(Device(serve, workers=1)):
        configure(ceiling=1)
        for lba, write in enumerate(writes):
            if lba == 10:
                time.sleep(3)
            assert call("POST", "/commands", write, timeout=1) == (200, b"{}")
    assert received == writes, received


def check_sweep_up_to_8(device):
    with proxy_for(device):
        configure(ceiling=8)
        with steady_clients(32):
            assert call("POST", "/sweeps", '{"depths":[1,2,4,8]}')[0] == 201
            wait_until(lambda: get("/sweeps/1")["state"] == "done", seconds=12)
        sweep = get("/sweeps/1")
        assert [step["failed"] for step in sweep["steps"]] == [0, 0, 0, 0], sweep
        assert sweep["recommended"] == 8 and not sweep["needs_more_load"], sweep
        assert get("/status")["busy"] == 0


def test_device_that_leaves_a_ninth_connection_waiting():
    check_sweep_up_to_8(Device(serve_in_10_ms, workers=8))


def test_device_that_refuses_a_ninth_connection():
    room = threading.Semaphore(8)

    def serve(connection, stream):
        if room.acquire(blocking=False):
            serve_in_10_ms(connection, stream)
            room.release()
        else:
            stream.read(read_head(stream))
            connection.sendall(answer(429, QUEUE_FULL, "connection: close\r\n"))

    check_sweep_up_to_8(Device(serve))


test_device_with_one_connection()
test_device_that_leaves_a_ninth_connection_waiting()
test_device_that_refuses_a_ninth_connection()
