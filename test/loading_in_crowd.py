#!/usr/bin/env python3
"""Has a producer send the largest piece while a crowd keeps fetching the largest replies."""
from support.crowds import Reader, fetching, until_not_busy
from support.loads import begin_large_run, commit_fillers, commit_wide_run, large_piece
from support.server import Client, Server

Server(512)
producer = Client(is_producer=True)
commit_wide_run(producer)
begin_large_run(producer)
assert commit_fillers(producer, range(60)) == 60

piece = large_piece("-999999.999")
with fetching([Reader() for _ in range(60)]):
    assert (reply := until_not_busy(lambda: producer.reply_to(piece))) == ["OK"], reply
