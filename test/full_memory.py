#!/usr/bin/env python3
"""Fills the server's memory with pieces, kills it, and starts it again with the same limit."""
import itertools
import shutil

from support.server import Client, start

LIMIT = 128 << 20


def name_of(number):
    return f"m{number}@2027-01-07T00Z"


def load(producer, number, point_count):
    """Sends a run of about a million values and commits it. Returns false if it has no room."""
    run, numbers = name_of(number), f"{number} " * point_count
    leads = range(min(1_000_000 // point_count + 1, 512))
    grid = f"lat=0..{(point_count - 1) / 1e6:.6f}/0.000001 lon=0"
    producer.ask(f"BEGIN {run} {grid} hours=0..{leads[-1]} fields=f{number}")
    for lead in leads:
        reply = producer.reply_to(f"PUT {run} f{number} {lead} {numbers}")
        if reply != ["OK"]:
            assert reply == ["ERR", "full"], reply
            return False
    producer.ask(f"COMMIT {run}")
    return True


def check_restart(point_count):
    server = start(STET_MEMORY=str(LIMIT))
    producer = Client(is_producer=True)
    run_count = next(number for number in itertools.count() if not load(producer, number, point_count))
    server.kill()
    server.wait()

    server = start(STET_MEMORY=str(LIMIT))
    reader = Client()
    assert len(reader.listing("PIN")[1]) == run_count
    for number in range(run_count):
        rows = reader.fetch_all(f"POINT f{number} 0,0 2027-01-07T00Z", 1)
        assert rows == [f"2027-01-07T00Z 0,0 f{number}={number}:{name_of(number)}+0"], rows
    server.kill()
    server.wait()
    shutil.rmtree("data")


check_restart(70_000)
