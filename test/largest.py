#!/usr/bin/env python3
"""Runs the largest requests through the built server, fills its memory, and kills it."""
import datetime
from concurrent.futures import ThreadPoolExecutor

from support.server import Client, Server

FIELDS = [f"{'f' * 30}{i:02}" for i in range(32)]
ALL_FIELDS = ",".join(FIELDS)
BIG = "big@2027-01-07T00Z"
GALE = "gale@2027-01-07T00Z"
BIG_GRID = "lat=0..9.99/0.01 lon=0..19.99/0.01"


def load(producer, run, grid, leads, fields, numbers):
    """`numbers` gives the text of the piece at a lead."""
    producer.ask(f"BEGIN {run} {grid} hours={','.join(map(str, leads))} fields={','.join(fields)}")
    for field in fields:
        for lead in leads:
            producer.ask(f"PUT {run} {field} {lead} {numbers(lead)}")
    producer.ask(f"COMMIT {run}")


def big_piece(lead):
    return f"+99999{lead}.999 " * 2_000_000


def fill_memory(producer):
    """A piece that has no room gets a reply, and fits once a run has gone."""
    run, numbers = "filler@2027-01-07T00Z", "0 " * 2_000_000
    begin = f"BEGIN {run} {BIG_GRID} hours=0..99 fields=temp"
    producer.ask(begin)
    replies = (producer.reply_to(f"PUT {run} temp {lead} {numbers}") for lead in range(100))
    assert next(reply for reply in replies if reply != ["OK"]) == ["ERR", "full"]
    producer.ask(f"ABORT {run}")
    producer.ask(begin)
    producer.ask(f"PUT {run} temp 0 {numbers}")
    producer.ask(f"ABORT {run}")


def pinned_reader():
    reader = Client()
    reader.listing("PIN")
    return reader


def check_big_run(_=None):
    rows = pinned_reader().fetch_all("POINT rain 9.99,19.99 2027-01-07T09Z", 1)
    assert rows == [f"2027-01-07T09Z 9.99,19.99 rain=1:{BIG}+8..9"], rows


def check_longest_route():
    times = (datetime.datetime(2027, 1, 7) + datetime.timedelta(hours=i) for i in range(3300))
    waypoints = " ".join(f"0,0@{time:%Y-%m-%dT%HZ}" for time in times)
    rows = pinned_reader().fetch_all(f"ROUTE {ALL_FIELDS} {waypoints}", 240)
    assert len(rows) == 3300 and rows[511].endswith("=511:long@2027-01-07T00Z+511"), rows[511]

    rows = pinned_reader().fetch_all(f"ROUTE wind_speed,{','.join(FIELDS[1:])} {waypoints}", 240)
    speeds = [row.split()[2].split("+")[0] for row in rows]
    assert speeds == [f"wind_speed=1414213.562:{GALE}"] * 3300, set(speeds)


def check_crowd():
    """A reader that there's no room for is told so, and those that have a place are still served,
    even after a producer has loaded the largest grid."""
    crowd = []
    while (reply := (client := Client()).reply_to("UNPIN")) == ["OK"]:
        crowd.append(client)
    assert reply == ["ERR", "busy"] and len(crowd) >= 100, (reply, len(crowd))
    load(Client(is_producer=True), "storm@2027-01-07T00Z", BIG_GRID, [0], ["temp"], big_piece)
    for client in crowd:
        client.ask("UNPIN")


def main():
    server = Server(512)
    producer = Client(is_producer=True)

    # The largest grid, in a run that's larger than one change to the store may be.
    load(producer, BIG, BIG_GRID, range(10), ["rain"], big_piece)
    fill_memory(producer)

    # The most pieces in a run, the strongest wind, and then the most runs.
    load(producer, "long@2027-01-07T00Z", "lat=0 lon=0", range(512), FIELDS, str)
    load(producer, GALE, "lat=0..0/2 lon=0", [0, 9999], ["u", "v"], lambda _: "-1000000")
    for i in range(497):
        load(producer, f"m{i}@2027-01-07T00Z", "lat=0 lon=0", [0], FIELDS[:1], str)

    server.kill_and_restart()
    assert len(Client().listing("PIN")[1]) == 500
    check_longest_route()
    with ThreadPoolExecutor(50) as pool:
        list(pool.map(check_big_run, range(200)))
    Client(is_producer=True).ask("DROP long@2027-01-07T00Z")
    check_crowd()

    server.process.terminate()
    assert server.process.wait(30) == 0, "the server didn't stop cleanly"


main()
