#!/usr/bin/env python3
"""Checks that whatever runs a server of any size has accepted, their producer can remove them."""
import random

from support.emptying import check_emptying
from support.loads import ISSUED, LONG_FIELDS, LONG_FIELDS_TEXT, Loader, grid_of

rng = random.Random(2027)


def drawn_shape():
    """Returns a run's points, fields and hours. The most pieces take the most room to remove."""
    fields = rng.choice([LONG_FIELDS, [f"f{i}" for i in range(32)]])
    return rng.choice([
        (1, fields, 512),
        (rng.randint(2, 60), fields, 512),
        (int(2 ** rng.uniform(0, 12)), fields[:rng.randint(1, 32)], rng.randint(1, 16)),
        (int(2 ** rng.uniform(12, 17)), fields[:1], rng.randint(1, 8)),
    ])


def fill():
    """Loads runs until three are refused, and commits some at once. Then it adds all that it still
    can: the other commits, and empty runs with the largest declarations."""
    loader, waiting, refused = Loader(3), [], 0
    producer, names = loader.producers[0], (f"{number:032}@{ISSUED}" for number in range(500))
    for run in names:
        if refusals := loader.load(run, *drawn_shape()):
            assert refusals <= {"full", "not_saved"}, refusals
            if (refused := refused + 1) == 3:
                break
        elif rng.random() < 0.3:
            producer.reply_to(f"COMMIT {run}")
        else:
            waiting.append(run)

    largest = f"{grid_of(1)} hours=0..511 fields={LONG_FIELDS_TEXT}"
    begins = [f"BEGIN {run} {largest}" for run in names]
    for request in [f"COMMIT {run}" for run in waiting] + begins:
        reply = producer.reply_to(request)
        assert reply[:1] == ["OK"] or reply == ["ERR", "not_saved"], (request[:60], reply)


# The store keeps a removal's buffers for about a second, and at 32M they can take all of the room.
check_emptying(24, fill, pause=3)
for megabytes in [32] + [rng.randint(33, 96) for _ in range(3)]:
    check_emptying(megabytes, fill, pause=3 if megabytes == 32 else 0)
