#!/usr/bin/env python3
"""Checks that the largest choices take no more than twice as long to fetch as no choice does."""
import time
from concurrent.futures import ThreadPoolExecutor

from support.loads import LONG_FIELDS, LONG_FIELDS_TEXT, commit_run
from support.server import Client, Server

# Names that differ only at their ends are the slowest to tell apart.
RUNS = [f"{'m' * 29}{i:03}@2027-01-07T00Z" for i in range(500)]

# Each has sixteen words, and the runs that it lists.
CHOICES = [
    ([f"*+0..{300 + i}" for i in range(16)], RUNS),
    ([f"*+{15 * i}..{15 * i + 14}" for i in range(16)], RUNS),
    ([f"{run}+0..300" for run in reversed(RUNS[-15:])] + ["*"], RUNS[:-16:-1] + RUNS[:-15]),
    ([f"-{run}" for run in RUNS[:16]], RUNS[16:]),
]


def commit_runs(runs):
    producer = Client(is_producer=True)
    for run in runs:
        commit_run(producer, run, "lat=0..0 lon=0..0", [0, 300], LONG_FIELDS, str)


def seconds_to_fetch(reader, words, listed):
    assert reader.listing(" ".join(["USE", *words])) == ([], listed), words
    began = time.monotonic()
    rows = reader.fetch_all(f"POINT {LONG_FIELDS_TEXT} 5,5 2027-01-07T00Z..2027-01-16T23Z", 240)
    seconds = time.monotonic() - began
    gaps = [f"{field}=gap:no_area" for field in LONG_FIELDS]
    assert [row.split()[2:] for row in rows] == [gaps] * 240
    return seconds


def main():
    Server(512)
    with ThreadPoolExecutor(50) as pool:
        list(pool.map(commit_runs, (RUNS[i::50] for i in range(50))))
    reader = Client()
    reader.listing("PIN")

    # They take turns, and the best time counts, since the machine may be busy with other tests.
    rounds = [[seconds_to_fetch(reader, *choice) for choice in [([], RUNS), *CHOICES]] for _ in range(5)]
    plain, *chosen = map(min, zip(*rounds))
    print(f"{plain:.3f} s with no choice, and at most {max(chosen):.3f} s with one")
    assert max(chosen) <= 2 * plain, (plain, chosen)


main()
