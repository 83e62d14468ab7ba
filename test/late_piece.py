#!/usr/bin/env python3
"""Has a producer go away with the largest piece unanswered, and carry on over a new connection."""
import time

from support.server import Client, Server

RUN = "m@2027-01-07T00Z"


def begin(latitudes="0..9.99"):
    return f"BEGIN {RUN} lat={latitudes}/0.01 lon=0..19.99/0.01 hours=0 fields=t"


def put(value):
    return f"PUT {RUN} t 0 {f'{value} ' * 2_000_000}"


def carry_on_with(*requests):
    """Returns the new connection, a second after its requests were confirmed."""
    killed = Client(is_producer=True)
    killed.ask(begin())
    killed.socket.sendall(f"{put('-999999.999')}\n".encode())
    killed.close()
    producer = Client(is_producer=True)
    for request in requests:
        producer.ask(request)
    time.sleep(1)
    return producer


Server(2048)
for latitudes in ["0..9.99", "50..59.99"]:
    producer = carry_on_with(f"ABORT {RUN}", begin(latitudes))
    assert (reply := producer.reply_to(f"COMMIT {RUN}")) == ["ERR", "incomplete"], reply
    producer.ask(f"ABORT {RUN}")

producer = carry_on_with(put(2))
producer.ask(f"COMMIT {RUN}")
producer.listing("PIN")
rows = producer.fetch_all("POINT t 0,0 2027-01-07T00Z", 1)
assert rows == [f"2027-01-07T00Z 0,0 t=2:{RUN}+0"], rows
