#!/usr/bin/env python3
"""Fills a small server, and checks that its producer can remove every run under the same limit."""
import itertools
import os
import shutil
import signal

from support.loads import ISSUED, Loader
from support.server import Client, start


def fill_with_stations():
    """Loads runs of one point until a request is refused, and only then commits them."""
    loader, whole = Loader(16), []
    for number in itertools.count():
        run = f"s{number}@{ISSUED}"
        if refusals := loader.load(run, 1, [f"f{i}" for i in range(32)], 512):
            assert refusals <= {"full", "not_saved"}, refusals
            break
        whole.append(run)
    for run in whole:
        reply = loader.producers[0].reply_to(f"COMMIT {run}")
        assert reply in [["OK"], ["ERR", "not_saved"]], reply


def empty_and_stop(server):
    producer = Client(is_producer=True)
    for run, status in map(str.split, reversed(producer.listing("LOADS")[1])):
        producer.ask(f"{'ABORT' if status == 'open' else 'DROP'} {run}")
    assert producer.ask("LOADS") == ["0"]
    assert not Loader(1).load(f"new@{ISSUED}", 1, ["t"], 1)
    producer.ask(f"COMMIT new@{ISSUED}")
    server.kill()
    server.wait()
    shutil.rmtree("data")


def check(limit, fill):
    """Empties the server as it is, and then one that starts from the same runs."""
    print(limit, flush=True)
    server = start(STET_MEMORY=limit)
    fill()
    server.send_signal(signal.SIGSTOP)
    os.waitpid(server.pid, os.WUNTRACED)
    shutil.copytree("data", "full")
    server.send_signal(signal.SIGCONT)
    empty_and_stop(server)
    shutil.move("full", "data")
    empty_and_stop(start(STET_MEMORY=limit))


for size in ["128M", "200M"]:
    check(size, fill_with_stations)
