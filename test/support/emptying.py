"""Checks that a producer can remove all of its runs, under the limit that they were loaded with."""
import os
import shutil
import signal
import time

from support.loads import ISSUED, Loader
from support.server import Client, new_server


def empty(pause):
    producer = Client(is_producer=True)
    for run, status in map(str.split, reversed(producer.listing("LOADS")[1])):
        producer.ask(f"{'ABORT' if status == 'open' else 'DROP'} {run}")
    assert producer.ask("LOADS") == ["0"]
    time.sleep(pause)
    assert not Loader(1).load(f"new@{ISSUED}", 1, ["t"], 1)
    producer.ask(f"COMMIT new@{ISSUED}")


def check_emptying(megabytes, fill, pause=0):
    """Empties the server as it is, and then one that starts from the same runs. Each has to take
    a new run `pause` seconds later."""
    print(f"{megabytes}M", flush=True)
    with new_server(megabytes) as server:
        fill()
        server.process.send_signal(signal.SIGSTOP)
        os.waitpid(server.process.pid, os.WUNTRACED)
        shutil.copytree("data", "full")
        server.process.send_signal(signal.SIGCONT)
        empty(pause)
    shutil.move("full", "data")
    with new_server(megabytes):
        empty(pause)
