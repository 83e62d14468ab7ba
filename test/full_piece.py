#!/usr/bin/env python3
"""Sends the largest piece to a full server, and again once there's room."""
from support.loads import begin_large_run, commit_fillers, filler, large_piece
from support.server import Client, new_server


def check(least_fillers, dropped):
    producer = Client(is_producer=True)
    begin_large_run(producer)
    assert least_fillers <= (count := commit_fillers(producer, range(499))) < 499, count

    for value in ["0", "273.15", "-999999.999"]:
        for client in [Client(is_producer=True), producer]:
            assert (reply := client.reply_to(large_piece(value))) == ["ERR", "full"], (value, reply)

    for number in range(dropped):
        producer.ask(f"DROP {filler(number)}")
    producer.ask(large_piece("-999999.999"))


with new_server(512):
    check(least_fillers=80, dropped=40)
with new_server(256):
    check(least_fillers=35, dropped=30)
