"""Checks that a producer can remove all of its runs, under the limit that they were loaded with."""
import os
import shutil
import signal
import time

from support.loads import ISSUED, Loader
from support.server import Client, start


def empty_and_stop(server, pause):
    producer = Client(is_producer=True)
    for run, status in map(str.split, reversed(producer.listing("LOADS")[1])):
        producer.ask(f"{'ABORT' if status == 'open' else 'DROP'} {run}")
    assert producer.ask("LOADS") == ["0"]
    time.sleep(pause)
    assert not Loader(1).load(f"new@{ISSUED}", 1, ["t"], 1)
    producer.ask(f"COMMIT new@{ISSUED}")
    server.kill()
    server.wait()
    shutil.rmtree("data")


def check_emptying(limit, fill, pause=0):
    """Empties the server as it is, and then one that starts from the same runs. Each has to take
    a new run `pause` seconds later."""
    print(limit, flush=True)
    server = start(STET_MEMORY=limit)
    fill()
    server.send_signal(signal.SIGSTOP)
    os.waitpid(server.pid, os.WUNTRACED)
    shutil.copytree("data", "full")
    server.send_signal(signal.SIGCONT)
    empty_and_stop(server, pause)
    shutil.move("full", "data")
    empty_and_stop(start(STET_MEMORY=limit), pause)
