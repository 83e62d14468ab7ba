#!/usr/bin/env python3
"""Fills a small server, and checks that its producer can remove every run under the same limit."""
import itertools

from support.emptying import check_emptying
from support.loads import ISSUED, Loader


def fill_with_stations():
    """Loads runs of one point until a request is refused, and only then commits them."""
    loader, whole = Loader(16), []
    for number in itertools.count():
        run = f"s{number}@{ISSUED}"
        if refusals := loader.load(run, 1, [f"f{i}" for i in range(32)], 512):
            assert refusals <= {"full", "not_saved"}, refusals
            break
        whole.append(run)
    for run in whole:
        reply = loader.producers[0].reply_to(f"COMMIT {run}")
        assert reply in [["OK"], ["ERR", "not_saved"]], reply


for megabytes in [128, 200]:
    check_emptying(megabytes, fill_with_stations)
