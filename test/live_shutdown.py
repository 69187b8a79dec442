#!/usr/bin/env python3
"""Shuts the built proxy down under a slow device. A scene would kill it after 30 s."""
import json
import time
from concurrent.futures import ThreadPoolExecutor

from socket_rig import Device, answer, call, configure, get, proxy_for, read_head, wait_until

statuses_given = {}


def serve(connection, stream):
    while (size := read_head(stream)) is not None:
        command = stream.read(size)
        seconds, status = (1, 200) if len(statuses_given) < 4 else (28, 507)
        statuses_given[command] = status
        time.sleep(seconds)
        connection.sendall(answer(status, b"{}"))


writes = [json.dumps({"op": "write", "lba": lba}).encode() for lba in range(20)]
with proxy_for(Device(serve)) as proxy, ThreadPoolExecutor(20) as pool:
    configure(ceiling=1)
    replies = pool.map(lambda write: call("POST", "/commands", write, timeout=45), writes)
    wait_until(lambda: get("/status")["received"] == 20, seconds=5)
    proxy.terminate()
    statuses = [status for status, _ in replies]
    assert statuses == [statuses_given.get(write, 503) for write in writes], statuses
    assert sorted(statuses) == [200] * 4 + [503] * 15 + [507], statuses
    assert proxy.wait(5) == 0
