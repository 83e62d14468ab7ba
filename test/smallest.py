#!/usr/bin/env python3
"""Removes a run of the most pieces from a tiny full server, whose readers hold all that they can."""
from support.crowds import FIELDS, Reader, hour
from support.loads import ISSUED, LONG_FIELDS, Loader, commit_fillers, commit_wide_run, large_piece
from support.server import Client, Server

STATIONS = f"{'s' * 32}@{ISSUED}"
ROUTE = f"ROUTE {FIELDS} {' '.join(f'0,0@{hour(lead)}' for lead in range(3300))}"

Server(24)
producer = Client(is_producer=True)
commit_wide_run(producer)
assert Loader(1).load(STATIONS, 1, LONG_FIELDS, 512) <= {"full"}
assert commit_fillers(producer, range(9)) < 9

readers = [Reader() for _ in range(3)]
for reader in readers:
    for _ in range(7):
        assert (reply := reader.reply_to(ROUTE))[0] == "OK" or reply == ["ERR", "busy"], reply
for reader in readers:
    reader.socket.sendall(b"FETCH 1 240\n" * 8 + b"CLOSE 99".ljust(65_000) + b"\n")
assert producer.reply_to(large_piece("-999999.999")) == ["ERR", "full"]
producer.ask(f"ABORT {STATIONS}")
