#!/usr/bin/env python3
"""Starts the built proxy with some of its variables left out."""
import os

from socket_rig import Device, proxy_for


def test_default_data_folder():
    with proxy_for(Device(serve=None), DATA=None, STET_CORES=None):
        assert os.listdir("data")


test_default_data_folder()
