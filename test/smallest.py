#!/usr/bin/env python3
"""Removes a run of the most pieces from a tiny full server, whose readers hold all that they can."""
from support.crowds import Reader
from support.loads import LONG_FIELDS_TEXT, STATIONS
from support.loads import commit_fillers, commit_wide_run, large_piece, load_stations
from support.routes import LONG, route
from support.server import Client, Server

ROUTE = route(LONG, LONG_FIELDS_TEXT)

Server(24)
producer = Client(is_producer=True)
commit_wide_run(producer)
assert load_stations(1) <= {"full"}
assert commit_fillers(producer, range(9)) < 9

readers = [Reader() for _ in range(3)]
for reader in readers:
    for _ in range(7):
        assert (reply := reader.reply_to(ROUTE))[0] == "OK" or reply == ["ERR", "busy"], reply
for reader in readers:
    reader.socket.sendall(b"FETCH 1 240\n" * 8 + b"CLOSE 99".ljust(65_000) + b"\n")
assert producer.reply_to(large_piece("-999999.999")) == ["ERR", "full"]
producer.ask(f"ABORT {STATIONS}")
