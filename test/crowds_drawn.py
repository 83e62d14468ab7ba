#!/usr/bin/env python3
"""Draws a server's size and how full it is, and gives each seat to a reader of the largest replies.
Some never read theirs. The rest get their rows, and a producer can do all that it could alone."""
import random

from support.crowds import Reader, fetching, until_not_busy
from support.loads import ISSUED, MAX_POINTS, STATIONS
from support.loads import commit_fillers, commit_wide_run, filler, grid_of, load_stations
from support.server import Client, new_server

rng = random.Random(2027)


def largest_piece_that_fits(producer):
    """Returns a PUT that has just got OK, if there's any."""
    largest = None
    for point_count in [10_000, 30_000, 100_000, 300_000, 1_000_000, MAX_POINTS]:
        run = f"p{point_count}@{ISSUED}"
        producer.ask(f"BEGIN {run} {grid_of(point_count)} hours=0 fields=t")
        put = f"PUT {run} t 0 {'-999999.999 ' * point_count}"
        if any(producer.reply_to(put) != ["OK"] for _ in range(3)):
            break
        largest = put
    return largest


def check(megabytes, share):
    print(f"{megabytes}M, with fillers for {share:.0%} of it", flush=True)
    producer = Client(is_producer=True)
    commit_wide_run(producer)
    assert not load_stations(4)
    wanted = int(megabytes * share / 4)
    is_full = commit_fillers(producer, range(wanted)) < wanted
    put = None if is_full else largest_piece_that_fits(producer)
    if put:  # Memory is only measured roughly, so a piece that barely fits once may not fit again.
        for number in range(megabytes // 200 + 1):
            producer.ask(f"DROP {filler(number)}")

    seats = megabytes // 4 - 8
    readers = [Reader(pause=rng.choice([0, 0.3, 1])) for _ in range(seats)]
    stalled = [readers.pop() for _ in range(rng.randrange(seats))]
    for reader in stalled:
        reader.socket.sendall(f"FETCH {reader.cursor} 240\n".encode() * 20)

    with fetching(readers):
        if put:
            assert (reply := until_not_busy(lambda: producer.reply_to(put))) == ["OK"], reply
        producer.ask(f"DROP {STATIONS}")


for size in [64, rng.randint(65, 200), rng.randint(200, 512)]:
    for fullness in [rng.uniform(0.35, 0.5), 1]:
        with new_server(size):
            check(size, fullness)
