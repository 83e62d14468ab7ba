#!/usr/bin/env python3
"""Checks how many long routes a server of 512M has room for, and when their room is free again."""
import time

from support.loads import ISSUED, begin_large_run, commit_fillers, large_piece
from support.routes import LONG, Traveler, crowd, route, route_count, share
from support.server import Client, new_server

ROUTE_COUNT = share(512) // LONG
assert ROUTE_COUNT >= 100


def use_up_share():
    readers = [Traveler()]
    while all(readers[-1].open() for _ in range(8)):
        readers.append(Traveler())
    return readers


def check_empty_server():
    assert route_count(crowd()) == ROUTE_COUNT


def check_full_server():
    assert commit_fillers(Client(is_producer=True), range(499)) < 499
    assert route_count(crowd()) == ROUTE_COUNT


def check_during_piece():
    ann, piece = Client(is_producer=True), large_piece("273.15")
    assert commit_fillers(ann, range(60)) == 60
    begin_large_run(ann)
    ann.socket.sendall(piece[: len(piece) // 2].encode())
    readers = crowd()
    assert route_count(readers) == ROUTE_COUNT
    ann.ask(piece[len(piece) // 2 :])


def check_hopeless_routes():
    readers = use_up_share()
    assert Client().reply_to(route(LONG)) == ["ERR", "no_pin"]
    assert readers[0].reply_to(route(LONG)) == ["ERR", "too_many_cursors"]


def check_short_routes():
    readers, late = use_up_share(), Traveler()
    assert not late.open()
    assert late.ask(route(200)) == ["1", "200"]
    assert late.ask(f"POINT t 0,0 {ISSUED}") == ["2", "1"]
    readers[0].ask("CLOSE 1")
    assert late.ask(route(LONG)) == ["3", "3300"]
    assert not late.open()


def check_endings():
    readers = use_up_share()
    while readers[0].listing("FETCH 1 240")[0] != ["done"]:
        pass
    readers[1].ask("UNPIN")
    readers[2].listing("PIN")
    readers[3].close()
    time.sleep(1)
    assert route_count(use_up_share()) == 25


for check in [
    check_empty_server,
    check_full_server,
    check_during_piece,
    check_hopeless_routes,
    check_short_routes,
    check_endings,
]:
    with new_server(512):
        check()
