#!/usr/bin/env python3
"""Fills servers of drawn sizes in steps. At each, readers ask for routes of drawn lengths. Those
that fit in the share open, and a producer can then load what it could without them."""
import random
from concurrent.futures import ThreadPoolExecutor

from support.loads import ISSUED, MAX_POINTS, commit_fillers, grid_of
from support.routes import LONG, Traveler, route, share
from support.server import Client, new_server

rng = random.Random(2027)
PROBE = f"probe@{ISSUED}"


def has_room(producer, point_count):
    """There's no such run, so asking takes no lasting memory."""
    _, word = producer.reply_to(f"PUT {PROBE} t 0 {'1 ' * point_count}")
    assert word in ["no_run", "full"], word
    return word == "no_run"


def largest_piece(producer):
    """It's 1 MB of work short of the most that fits, since memory is only measured roughly."""
    fits, too_large = 0, MAX_POINTS
    while too_large - fits > 5000:
        middle = (fits + too_large) // 2
        fits, too_large = (middle, too_large) if has_room(producer, middle) else (fits, middle)
    return fits - 30_000


def use_up_share(readers, room):
    for reader in readers:
        reader.listing("PIN")
        for _ in range(8):
            size = rng.choice([200, 201, LONG, LONG, rng.randint(1, LONG)])
            needed = size if size > 200 else 0
            assert reader.open(size) == (needed <= room), (size, room)
            if needed <= room:
                room -= needed


def open_together(travelers, sizes, room):
    with ThreadPoolExecutor(len(travelers)) as pool:
        outcomes = list(zip(sizes, pool.map(Traveler.open, travelers, sizes)))
    room -= sum(size for size, is_open in outcomes if is_open)
    assert room >= 0 and all(is_open or size > room for size, is_open in outcomes), outcomes
    for traveler in travelers:
        traveler.listing("PIN")


def check_signed_in(travelers, readers, room):
    """Their lines may be far longer. One that's still arriving takes none of the share."""
    sizes = [201, LONG, room // len(travelers), room // 2, room, room + 1, 3 * room]
    open_together(travelers, [room // len(travelers)] * len(travelers), room)
    open_together(travelers, rng.choices(sizes, k=len(travelers)), room)

    cut = rng.randrange(len(route(room)))
    travelers[0].socket.sendall(route(room)[:cut].encode())
    use_up_share(readers, room)
    for reader in readers:
        reader.ask("UNPIN")
    assert travelers[0].ask(route(room)[cut:])[1] == str(room)
    travelers[0].listing("PIN")


def check(megabytes):
    print(f"{megabytes}M", flush=True)
    producer = Client(is_producer=True)
    readers = [Traveler() for _ in range(megabytes // 4 - 8)]
    signed_in = [Traveler(is_producer=True) for _ in range(7)]
    step = megabytes // 20
    for first in range(0, 5 * step, step):
        check_signed_in(signed_in, readers, share(megabytes))
        point_count = largest_piece(producer)
        use_up_share(readers, share(megabytes))
        if point_count > 0:
            producer.ask(f"BEGIN {PROBE} {grid_of(point_count)} hours=0 fields=t")
            producer.ask(f"PUT {PROBE} t 0 {'1 ' * point_count}")
            producer.ask(f"COMMIT {PROBE}")
            producer.ask(f"DROP {PROBE}")
        commit_fillers(producer, range(first, first + step))
        for reader in readers:
            reader.ask("UNPIN")


for limit in [64, rng.randint(65, 200), rng.randint(200, 512)]:
    with new_server(limit):
        check(limit)
