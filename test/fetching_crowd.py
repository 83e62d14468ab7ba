#!/usr/bin/env python3
"""Has a crowd fetch the largest replies together, from a half-empty server and from a full one."""
from support.crowds import Reader, fetching
from support.loads import commit_fillers, commit_wide_run
from support.server import Client, Server


def check_readers(count):
    with fetching([Reader() for _ in range(count)]):
        pass


Server(512)
producer = Client(is_producer=True)
commit_wide_run(producer)

assert commit_fillers(producer, range(64)) == 64
check_readers(119)

commit_fillers(producer, range(64, 499))
check_readers(60)
