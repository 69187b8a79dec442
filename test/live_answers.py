#!/usr/bin/env python3
"""Runs the built proxy against a device that gives the largest answers, and redirects."""
import json
import os

from socket_rig import Device, answer, call, get, proxy_for, read_head

MAX_ANSWER = 16_777_216
MOVED = b'{"moved":true}'


class FixedDevice(Device):
    """Reads each command whole, and always gives the same answer."""

    def __init__(self, fixed_answer):
        self.fixed_answer = fixed_answer
        self.received = []
        super().__init__(self.answer_each)

    def answer_each(self, connection, stream):
        while (size := read_head(stream)) is not None:
            self.received.append(stream.read(size))
            connection.sendall(self.fixed_answer)


def test_largest_answer():
    data = os.urandom(MAX_ANSWER)
    with proxy_for(FixedDevice(answer(200, data))):
        assert call("POST", "/commands", '{"op":"read"}') == (200, data)
        assert get("/status")["in_flight"] == 0


def test_answer_that_is_too_large():
    with proxy_for(FixedDevice(answer(200, os.urandom(MAX_ANSWER + 1)))):
        assert call("POST", "/commands", '{"op":"read"}')[0] == 502
        assert get("/status")["in_flight"] == 0


def test_redirect_is_passed_on_and_not_followed():
    for status in [303, 307]:
        for size in [4, 1_398_104]:
            write = json.dumps({"op": "write", "data": "A" * size}).encode()
            device = FixedDevice(answer(status, MOVED, "location: /nvme1\r\n"))
            with proxy_for(device):
                assert call("POST", "/commands", write) == (status, MOVED), (status, size)
            assert device.received == [write], (status, size, len(device.received))


test_largest_answer()
test_answer_that_is_too_large()
test_redirect_is_passed_on_and_not_followed()
