#!/usr/bin/env python3
"""Has producers sign in and load a run while readers have every connection that they can get."""
import time

from support.crowds import fill_seats
from support.loads import commit_run
from support.server import TOKENS, Client, Server

FIRST, SECOND = "ukv@2027-01-07T00Z", "ukv@2027-01-07T01Z"
GRID = "lat=50..51 lon=0..1"


def get_in(request, seconds):
    """Tries each second, on a new connection. Returns the one that's served, and its reply."""
    deadline = time.monotonic() + seconds
    while (reply := (client := Client()).reply_to(request)) == ["ERR", "busy"]:
        time.sleep(1)
        assert time.monotonic() < deadline, f"still busy after {seconds} s"
    return client, reply


def check_loading_in_a_crowd():
    """Returns the readers, who are still connected."""
    ann = Client(is_producer=True)
    commit_run(ann, FIRST, GRID, [0, 1], ["temp"], lambda lead: f"{5 + lead} " * 4)
    first = Client()
    first.listing("PIN")
    first.ask("POINT temp 50,0 2027-01-07T00Z..2027-01-07T01Z")
    assert first.listing("FETCH 1 1") == (["more"], [f"2027-01-07T00Z 50,0 temp=5:{FIRST}+0"])
    ann.close()

    others = fill_seats()
    assert len(others) >= 100, len(others)
    anns = [Client() for _ in range(8)]
    for ann in anns:
        assert (reply := ann.reply_to(f"AUTH {TOKENS['ann']}")) == ["OK", "ann"], reply
    commit_run(anns[0], SECOND, GRID, [0, 1], ["temp"], lambda _: "9 " * 4)

    assert first.listing("FETCH 1 1") == (["done"], [f"2027-01-07T01Z 50,0 temp=6:{FIRST}+1"])
    for reader in others:
        reader.ask("UNPIN")
    for ann in anns:
        ann.close()
    return [first, *others]


def check_newcomers(readers):
    assert Client().reply_to("PIN") == ["ERR", "busy"]
    assert Client().reply_to("AUTH guess") == ["ERR", "bad_token"]

    silent = [Client() for _ in range(8)]
    bob, reply = get_in(f"AUTH {TOKENS['bob']}", seconds=10)
    assert reply == ["OK", "bob"], reply
    for reader in readers:
        reader.ask("UNPIN")

    for client in [*silent, bob, readers.pop()]:
        client.close()
    assert get_in("PIN", seconds=5)[1] == ["OK", "2"]


Server(512)
check_newcomers(check_loading_in_a_crowd())
