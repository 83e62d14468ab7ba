#!/usr/bin/env python3
"""Has a producer go away with the largest piece unanswered, and carry on over a new connection."""
import time

from support.loads import largest_grid, largest_values
from support.server import Client, Server

RUN = "m@2027-01-07T00Z"


def begin(south=0):
    return f"BEGIN {RUN} {largest_grid(south)} hours=0 fields=t"


def put(value):
    return f"PUT {RUN} t 0 {largest_values(value)}"


def carry_on_with(*requests):
    """Returns the new connection, a second after its requests were confirmed."""
    killed = Client(is_producer=True)
    killed.ask(begin())
    killed.socket.sendall(f"{put('-999999.999')}\n".encode())
    killed.close()
    producer = Client(is_producer=True)
    for request in requests:
        producer.ask(request)
    time.sleep(1)
    return producer


Server(2048)
for south in [0, 50]:
    producer = carry_on_with(f"ABORT {RUN}", begin(south))
    assert (reply := producer.reply_to(f"COMMIT {RUN}")) == ["ERR", "incomplete"], reply
    producer.ask(f"ABORT {RUN}")

producer = carry_on_with(put(2))
producer.ask(f"COMMIT {RUN}")
producer.listing("PIN")
rows = producer.fetch_all("POINT t 0,0 2027-01-07T00Z", 1)
assert rows == [f"2027-01-07T00Z 0,0 t=2:{RUN}+0"], rows
