#!/usr/bin/env python3
"""Checks that a dropped run's memory is free once its pins are 15 minutes old.

It takes 16 minutes: PROGRAM=$PWD/tmp/main PORT=9000 slow/pin_memory.py
"""
import os
import pathlib
import socket
import sys
import tempfile
import time

sys.path.append(str(pathlib.Path(__file__).resolve().parent.parent / "test"))
from support.loads import LONG_FIELDS_TEXT, send_run
from support.server import ADDRESS, Client, Server

PIN_LIFETIME = 15 * 60


def try_commit(producer, model):
    """Commits a run of 50 MB, and the server has room for only one. Returns whether it fit."""
    run, grid = f"{model}@2027-01-07T00Z", "lat=0..6.4/0.1 lon=0..99.9/0.1"
    fits = send_run(producer, run, grid, range(200), ["temp"], lambda _: "0 " * 65_000) == 200
    producer.ask(f"{'COMMIT' if fits else 'ABORT'} {run}")
    return fits


def slow_reader():
    """Asks for long replies, and reads 1,500 bytes of them at each step."""
    connection = socket.socket()
    connection.setsockopt(socket.SOL_SOCKET, socket.SO_RCVBUF, 2048)
    connection.setsockopt(socket.IPPROTO_TCP, socket.TCP_MAXSEG, 500)
    connection.connect(ADDRESS)
    query = f"POINT {LONG_FIELDS_TEXT} 0,0 2027-01-07T00Z..2028-01-07T00Z"
    connection.sendall(f"PIN\n{query}\n".encode() + b"FETCH 1 240\n" * 20)
    while True:
        assert connection.recv(1500)
        yield


def stalling_reader(last_words):
    """Stays busy until its pin has nearly ended, sends `last_words`, and then goes quiet."""
    reader = Client()
    reader.listing("PIN")
    ends = time.monotonic() + PIN_LIFETIME
    while time.monotonic() < ends - 20:
        assert reader.reply_to("CLOSE 1") == ["ERR", "no_cursor"]
        yield
    reader.socket.sendall(last_words)
    while True:
        yield


def main():
    Server(128)
    producer = Client(is_producer=True)
    assert try_commit(producer, "pinned")
    readers = [slow_reader(), stalling_reader(b""), stalling_reader(b"FETCH 1")]
    for reader in readers:
        next(reader)
    ends = time.monotonic() + PIN_LIFETIME
    producer.ask("DROP pinned@2027-01-07T00Z")
    assert not try_commit(producer, "next"), "the pins don't hold the memory, so this shows nothing"

    while time.monotonic() < ends + 15:
        time.sleep(5)
        producer.listing("LOADS")
        for reader in readers:
            next(reader)
    assert try_commit(producer, "next"), "a pin still holds the dropped run"


with tempfile.TemporaryDirectory() as folder:
    os.chdir(folder)
    main()
