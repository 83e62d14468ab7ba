#!/usr/bin/env python3
"""Runs the largest requests through the built server, fills its memory, and kills it."""
from concurrent.futures import ThreadPoolExecutor

from support.crowds import fill_seats
from support.loads import LONG_FIELDS, LONG_FIELDS_TEXT
from support.loads import commit_run, largest_grid, largest_values, send_run
from support.routes import LONG, route
from support.server import Client, Server

BIG = "big@2027-01-07T00Z"
GALE = "gale@2027-01-07T00Z"
STORM = "storm@2027-01-07T00Z"


def big_piece(lead):
    return largest_values(f"+99999{lead}.999")


def fill_memory(producer):
    """A piece that has no room gets a reply, and fits once a run has gone."""
    run, numbers = "filler@2027-01-07T00Z", largest_values(0)
    assert send_run(producer, run, largest_grid(), range(100), ["temp"], lambda _: numbers) < 100
    producer.ask(f"ABORT {run}")
    assert send_run(producer, run, largest_grid(), [0], ["temp"], lambda _: numbers) == 1
    producer.ask(f"ABORT {run}")


def pinned_reader():
    reader = Client()
    reader.listing("PIN")
    return reader


def check_big_run(_=None):
    rows = pinned_reader().fetch_all("POINT rain 9.99,19.99 2027-01-07T09Z", 1)
    assert rows == [f"2027-01-07T09Z 9.99,19.99 rain=1:{BIG}+8..9"], rows


def check_longest_route():
    rows = pinned_reader().fetch_all(route(LONG, LONG_FIELDS_TEXT), 240)
    assert len(rows) == LONG and rows[511].endswith("=511:long@2027-01-07T00Z+511"), rows[511]

    rows = pinned_reader().fetch_all(route(LONG, ",".join(["wind_speed", *LONG_FIELDS[1:]])), 240)
    speeds = [row.split()[2].split("+")[0] for row in rows]
    assert speeds == [f"wind_speed=1414213.562:{GALE}"] * LONG, set(speeds)


def check_crowd():
    """A reader that there's no room for is told so, and those that have a place are still served,
    even after a producer has loaded the largest grid."""
    crowd = fill_seats()
    assert len(crowd) >= 100, len(crowd)
    commit_run(Client(is_producer=True), STORM, largest_grid(), [0], ["temp"], big_piece)
    for client in crowd:
        client.ask("UNPIN")


def main():
    server = Server(512)
    producer = Client(is_producer=True)

    # The largest grid, in a run that's larger than one change to the store may be.
    commit_run(producer, BIG, largest_grid(), range(10), ["rain"], big_piece)
    fill_memory(producer)

    # The most pieces in a run, the strongest wind, and then the most runs.
    commit_run(producer, "long@2027-01-07T00Z", "lat=0 lon=0", range(512), LONG_FIELDS, str)
    commit_run(producer, GALE, "lat=0..0/2 lon=0", [0, 9999], ["u", "v"], lambda _: "-1000000")
    for i in range(497):
        commit_run(producer, f"m{i}@2027-01-07T00Z", "lat=0 lon=0", [0], LONG_FIELDS[:1], str)

    server.kill_and_restart()
    assert len(Client().listing("PIN")[1]) == 500
    check_longest_route()
    with ThreadPoolExecutor(50) as pool:
        list(pool.map(check_big_run, range(200)))
    Client(is_producer=True).ask("DROP long@2027-01-07T00Z")
    check_crowd()

    server.process.terminate()
    assert server.process.wait(30) == 0, "the server didn't stop cleanly"


main()
