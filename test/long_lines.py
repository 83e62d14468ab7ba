#!/usr/bin/env python3
"""Checks that a malformed request is rejected in the same way, however long it is."""
from support.server import Client, Server

RUN = "m@2027-01-07T00Z"
REQUESTS = [
    "AUTH token",
    f"BEGIN {RUN} lat=0 lon=0 hours=0 fields=temp",
    f"PUT {RUN} temp 0 1",
    *(f"{command} {RUN}" for command in ["MISSING", "COMMIT", "ABORT", "DROP"]),
    "LOADS",
    "PIN",
    "UNPIN",
    f"USE m+0..3 -{RUN} asof=2027-01-07T00Z",
    "POINT temp 0,0 2027-01-07T00Z",
    "ROUTE temp 0,0@2027-01-07T00Z",
    "FETCH 1 1",
    "CLOSE 1",
]


def reply_with_junk(words, count, junk):
    """The junk goes after the first `count` words."""
    request = " ".join([" ".join(words[:count]) + junk, *words[count:]])
    return Client(is_producer=True).reply_to(request)


def main():
    Server(256)
    for words in map(str.split, REQUESTS):
        for count in range(1, len(words) + 1):
            for junk in [" a", ",a"]:
                short = reply_with_junk(words, count, junk * 100)
                longest = reply_with_junk(words, count, junk * 16_000_000)
                assert short[0] == "ERR" and longest == short, (words, count, junk, short, longest)


main()
