"""Crowds of readers, who are idle, or who fetch the longest rows together and check each one."""
import contextlib
import functools
import threading
import time
from concurrent.futures import ThreadPoolExecutor

from support.loads import ISSUED, LONG_FIELDS, LONG_FIELDS_TEXT, WIDE, hour
from support.server import Client

POINT = f"POINT {LONG_FIELDS_TEXT} 0,0 {ISSUED}..2027-12-07T00Z"


@functools.cache
def wide_row(lead):
    cell = f"-999999.999:{WIDE}+{'0..9999' if lead else '0'}"
    return " ".join([hour(lead), "0,0", *(f"{field}={cell}" for field in LONG_FIELDS)]) + "\n"


def until_not_busy(attempt):
    deadline = time.monotonic() + 60
    while (reply := attempt()) == ["ERR", "busy"]:
        assert time.monotonic() < deadline, "still busy after a minute"
        time.sleep(0.05)
    return reply


def fill_seats():
    """Connects idle readers until one is turned away. Returns those that were served."""
    readers = []
    while (reply := (client := Client()).reply_to("UNPIN")) == ["OK"]:
        readers.append(client)
    assert reply == ["ERR", "busy"] and client.is_closed_by_server(), reply
    return readers


class Reader(Client):
    """It waits `pause` seconds before it reads a reply to FETCH."""

    def __init__(self, pause=0.3, is_producer=False):
        super().__init__(is_producer)
        self.pause = pause
        self.listing("PIN")
        self.open_point()

    def open_point(self):
        self.cursor, self.lead = self.ask(POINT)[0], 0

    def try_fetch(self):
        self.socket.sendall(f"FETCH {self.cursor} 240\n".encode())
        time.sleep(self.pause)
        return self.replies.readline().split()

    def fetch(self):
        reply = until_not_busy(self.try_fetch)
        count = min(240, 8017 - self.lead)
        assert reply == ["OK", str(count), "more" if count == 240 else "done"], reply
        for lead in range(self.lead, self.lead + count):
            assert (row := self.replies.readline()) == wide_row(lead), (lead, row[:100])
        self.lead += count
        if count < 240:
            self.open_point()


@contextlib.contextmanager
def fetching(readers):
    """The readers fetch until the block ends, and three times at least. Then they leave."""
    is_over = threading.Event()

    def keep_fetching(reader):
        for _ in range(3):
            reader.fetch()
        while not is_over.is_set():
            reader.fetch()
        reader.close()

    with ThreadPoolExecutor(len(readers)) as pool:
        results = pool.map(keep_fetching, readers)
        try:
            yield
        finally:
            is_over.set()
        list(results)
