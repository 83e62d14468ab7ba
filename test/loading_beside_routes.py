#!/usr/bin/env python3
"""Has a producer load runs while idle readers keep all the long routes that they can."""
from support.loads import begin_large_run, commit_fillers, filler, hour, large_piece
from support.routes import LONG, Traveler, crowd, route_count
from support.server import Client, new_server


def check_hours(reader, cursor):
    status, rows = None, []
    while status != ["done"]:
        status, batch = reader.listing(f"FETCH {cursor} 240")
        rows += batch
    assert [row.split()[0] for row in rows] == [hour(lead) for lead in range(LONG)]


def producer_of_large_run():
    ann = Client(is_producer=True)
    assert commit_fillers(ann, range(60)) == 60
    begin_large_run(ann)
    return ann


def check_largest_piece():
    ann, readers = producer_of_large_run(), crowd()
    assert route_count(readers) >= 100
    ann.ask(large_piece("273.15"))
    for reader in readers:
        for cursor in reader.cursors:
            check_hours(reader, cursor)


def check_filling():
    ann, readers = Client(is_producer=True), crowd()
    assert 80 <= (count := commit_fillers(ann, range(499))) < 499, count
    ann.ask(f"DROP {filler(0)}")
    for reader in readers:
        reader.ask("UNPIN")


def check_huge_route():
    ann, bob = producer_of_large_run(), Traveler(is_producer=True)
    assert not bob.open(1_000_000)
    ann.ask(large_piece("273.15"))


for check in [check_largest_piece, check_filling, check_huge_route]:
    with new_server(512):
        check()
