"""Readers who open long routes."""
import functools

from support.loads import hour
from support.server import Client

LONG = 3300  # about the most waypoints that fit in a line of 64 KiB


@functools.cache
def route(waypoint_count, fields="t"):
    return f"ROUTE {fields} {' '.join(f'0,0@{hour(lead)}' for lead in range(waypoint_count))}"


def share(megabytes):
    """How many waypoints README.md says that there's room for."""
    return (megabytes << 20) // 1600


class Traveler(Client):
    def __init__(self, is_producer=False):
        super().__init__(is_producer)
        self.listing("PIN")
        self.cursors = []

    def open(self, waypoint_count=LONG):
        """Returns whether there was room."""
        reply = self.reply_to(route(waypoint_count))
        if reply == ["ERR", "busy"]:
            return False
        assert reply[::2] == ["OK", str(waypoint_count)], (waypoint_count, reply)
        self.cursors.append(reply[1])
        return True


def crowd():
    """119 readers try eight long routes each."""
    readers = [Traveler() for _ in range(119)]
    for reader in readers:
        for _ in range(8):
            reader.open()
    return readers


def route_count(readers):
    return sum(len(reader.cursors) for reader in readers)
