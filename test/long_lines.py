#!/usr/bin/env python3
"""Sends malformed requests that are as long as a producer's line may be."""
from support.server import Client, start

start(STET_MEMORY="256M")
reply = Client(is_producer=True).reply_to(f"COMMIT m@2027-01-07T00Z {'1 ' * 16_000_000}")
assert reply == ["ERR", "bad_arguments"], reply
