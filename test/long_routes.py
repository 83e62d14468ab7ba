#!/usr/bin/env python3
"""Has readers keep as many of the longest routes as they can, on servers that are ever fuller."""
from support.crowds import Reader, fetching, until_not_busy
from support.loads import LONG_FIELDS_TEXT, STATIONS, commit_fillers, commit_wide_run, load_stations
from support.routes import LONG, route, share
from support.server import Client, new_server

LONGEST, PRODUCERS_LONGEST = route(LONG, LONG_FIELDS_TEXT), route(1_750_000, LONG_FIELDS_TEXT)


def open_route(reader, request=LONGEST):
    """Returns whether there was room. If so, the reader fetches from the route from now on."""
    reply = reader.reply_to(request)
    if reply[:1] == ["OK"]:
        reader.cursor = reply[1]
    else:
        assert reply == ["ERR", "busy"], reply
    return reply[0] == "OK"


def check(megabytes, filler_count):
    print(f"{megabytes}M, with up to {filler_count} fillers", flush=True)
    producer = Client(is_producer=True)
    commit_wide_run(producer)
    assert not load_stations(4)
    is_full = commit_fillers(producer, range(filler_count)) < filler_count

    signed_in = Reader(pause=0, is_producer=True)
    readers = [Reader() for _ in range(megabytes // 4 - 9)]
    opened = []
    for reader in readers:
        reader.ask(f"CLOSE {reader.cursor}")
        opened += [open_route(reader) for _ in range(8)]
        if not opened[-1]:
            reader.open_point()
    assert sum(opened) == share(megabytes) // LONG

    with fetching(readers):
        assert is_full or commit_fillers(producer, [filler_count]) == 1
        producer.ask(f"DROP {STATIONS}")

    # Their room is free once they've gone, and a route may be far longer after AUTH.
    assert until_not_busy(lambda: signed_in.reply_to(LONGEST))[0] == "OK"
    for _ in range(6):
        if open_route(signed_in, PRODUCERS_LONGEST):
            signed_in.lead = 0
            signed_in.fetch()


for size, fillers in [(512, 60), (512, 75), (512, 400), (128, 400)]:
    with new_server(size):
        check(size, fillers)
