#!/usr/bin/env python3
"""Starts the built proxy with some of its variables left out."""
import os
import subprocess

from socket_rig import Device, environment_with, proxy_for


def test_default_data_folder():
    with proxy_for(Device(serve=None), DATA=None, STET_CORES=None):
        assert os.listdir("data")


def test_device_url_is_required():
    environment = environment_with(DEVICE_URL=None, DATA="unmade")
    run = subprocess.run([os.environ["PROGRAM"]], env=environment, capture_output=True, timeout=20)
    assert run.returncode == 2 and b"DEVICE_URL: is required" in run.stderr, run
    assert not os.path.exists("unmade")


test_default_data_folder()
test_device_url_is_required()
