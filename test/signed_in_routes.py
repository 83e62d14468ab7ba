#!/usr/bin/env python3
"""Sends routes and points of over 64 KiB, as only a connection that has signed in may. They get the
same answers whatever the runs and the other lines have left of the memory."""
from support.loads import ISSUED, commit_fillers, hour
from support.routes import Traveler, route, share
from support.server import Client, new_server

SHARE = share(512)


def check_answers():
    bob = Traveler(is_producer=True)
    assert not bob.open(1_000_000) and not bob.open(SHARE + 1)
    assert bob.open(SHARE) and not bob.open(201)
    assert bob.ask(route(200).replace(" ", " " * 150_000)) == ["2", "200"]
    for cursor in range(3, 9):
        assert bob.ask(f"POINT t {'0' * 5_000_000},0 {ISSUED}") == [str(cursor), "1"]
    assert bob.reply_to(route(1_000_000)) == ["ERR", "too_many_cursors"]
    bob.ask("UNPIN")
    assert bob.reply_to(route(1_000_000)) == ["ERR", "no_pin"]


def check_fault_at_end():
    """A route that's found to be malformed at its last waypoint leaves all of the share free."""
    bob = Traveler(is_producer=True)
    assert bob.reply_to(f"{route(SHARE - 1)} 0,0@{hour(SHARE - 2)}") == ["ERR", "bad_route"]
    assert bob.ask(route(SHARE)) == ["1", "335544"]


with new_server(512):
    check_answers()
    assert commit_fillers(Client(is_producer=True), range(499)) < 499
    check_answers()

with new_server(512):
    check_fault_at_end()
