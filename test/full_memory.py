#!/usr/bin/env python3
"""Fills the server's memory with pieces of many sizes, and restarts it with the same limit."""
import itertools
import random

from support.loads import grid_of, send_run
from support.server import Client, new_server

MEGABYTES = 128
LIMIT = MEGABYTES << 20


def name_of(number):
    return f"m{number}@2027-01-07T00Z"


def fill(producer, point_count):
    """Commits runs of about a million values until one has no room. Returns how many runs, and
    how many values, were accepted."""
    leads = range(1_000_000 // point_count + 1)
    for number in itertools.count():
        run, fields, numbers = name_of(number), [f"f{number}"], f"{number} " * point_count
        accepted = send_run(producer, run, grid_of(point_count), leads, fields, lambda _: numbers)
        if accepted < len(leads):
            return number, (number * len(leads) + accepted) * point_count
        producer.ask(f"COMMIT {run}")


def check_restart(server, point_count):
    print(f"pieces of {point_count} values", flush=True)
    run_count, value_count = fill(Client(is_producer=True), point_count)

    # Runs get 66% of the limit, or 68% with the next piece's work, less the 14 MB that's kept free.
    room = min(0.66 * LIMIT, 0.68 * LIMIT - 36 * point_count) - (14 << 20)
    bytes_per_value = room / value_count
    assert bytes_per_value < 5.5, bytes_per_value

    server.kill_and_restart()
    reader = Client()
    assert len(reader.listing("PIN")[1]) == run_count
    for number in range(run_count):
        rows = reader.fetch_all(f"POINT f{number} 0,0 2027-01-07T00Z", 1)
        assert rows == [f"2027-01-07T00Z 0,0 f{number}={number}:{name_of(number)}+0"], rows

    # The runs take no more room than they did, so dropping one makes room for another piece.
    reader.ask("UNPIN")
    producer = Client(is_producer=True)
    producer.ask(f"DROP {name_of(0)}")
    producer.ask(f"PUT {name_of(run_count)} f{run_count} 0 {'0 ' * point_count}")


# A list that grows by doubling wastes the most just past a power of two.
rng = random.Random(2027)
for size in [70_000, 2**12 + 1, 2**19 + 1] + [int(2 ** rng.uniform(12, 19.5)) for _ in range(5)]:
    with new_server(MEGABYTES) as running:
        check_restart(running, size)
