#!/usr/bin/env python3
"""Sends lines of drawn lengths to servers that are ever fuller, from one producer and from several.
Each gets a true answer, on a connection that stays open."""
import functools
import random
from concurrent.futures import ThreadPoolExecutor

from support.crowds import until_not_busy
from support.loads import ISSUED, MAX_POINTS, commit_fillers, grid_of
from support.server import Client, new_server

rng = random.Random(2027)
MAX_LINE = 32 << 20


def drawn_request(producer, run):
    """Returns a line, and the replies that it may get."""
    point_count = rng.choice([MAX_POINTS, int(2 ** rng.uniform(10, 20.9))])
    numbers = rng.choice(["0 ", "273.15 ", "-999999.999 ", "-000999999.999  "]) * point_count
    producer.reply_to(f"ABORT {run}")
    producer.ask(f"BEGIN {run} {grid_of(point_count)} hours=0 fields=t")
    line, replies = rng.choice([
        (f"PUT {run} t 0 {numbers}", ["OK", "full"]),
        (f"PUT {run} t 0 {numbers}".ljust(MAX_LINE), ["OK", "full"]),
        (f"PUT {run} t 0 {numbers}x", ["bad_value", "full"]),
        (f"PUT {run} T 0 {numbers}", ["bad_fields"]),
        (f"UNPIN {numbers}", ["bad_arguments", "full"]),
    ])
    return line, replies


def check_together(producers):
    """Each sends a drawn line at once. One that's alone is never told that the server is busy."""

    def check_reply(producer, line, replies):
        send = functools.partial(producer.reply_to, line)
        reply = send() if len(producers) == 1 else until_not_busy(send)
        assert reply and reply[-1] in replies, (line[:50], len(line), reply)

    requests = [drawn_request(producer, f"p{i}@{ISSUED}") for i, producer in enumerate(producers)]
    with ThreadPoolExecutor(len(producers)) as pool:
        list(pool.map(check_reply, producers, *zip(*requests)))


def check(megabytes):
    print(f"{megabytes}M", flush=True)
    producers = [Client(is_producer=True) for _ in range(8)]
    step = megabytes // 20
    for first in range(0, 5 * step, step):
        check_together(producers[:1])
        check_together(producers)
        commit_fillers(producers[0], range(first, first + step))

    assert producers[0].reply_to("x" * (MAX_LINE + 1)) == ["ERR", "too_long"]


for size in [64, rng.randint(65, 256), 512]:
    with new_server(size):
        check(size)
