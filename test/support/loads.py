"""Runs that fill a server."""
from concurrent.futures import ThreadPoolExecutor

from support.server import Client

ISSUED = "2027-01-07T00Z"
LONG_FIELDS = [f"{'f' * 30}{i:02}" for i in range(32)]


def grid_of(point_count):
    return f"lat=0..{(point_count - 1) / 1e6:.6f}/0.000001 lon=0"


class Loader:
    """Sends pieces over several connections, so that they share the waits for the disk."""

    def __init__(self, connection_count):
        self.producers = [Client(is_producer=True) for _ in range(connection_count)]

    def load(self, run, point_count, fields, lead_count):
        """Begins the run and sends its pieces. Returns the words of the replies that weren't OK."""
        declared = f"{grid_of(point_count)} hours=0..{lead_count - 1} fields={','.join(fields)}"
        reply = self.producers[0].reply_to(f"BEGIN {run} {declared}")
        if reply[0] != "OK":
            return {reply[1]}

        def send(producer, share):
            numbers = "1 " * point_count
            puts = [f"PUT {run} {f} {lead} {numbers}\n" for f in share for lead in range(lead_count)]
            producer.socket.sendall("".join(puts).encode())
            return {producer.replies.readline().split()[-1] for _ in puts}

        count = len(self.producers)
        with ThreadPoolExecutor(count) as pool:
            words = pool.map(send, self.producers, (fields[i::count] for i in range(count)))
            return set().union(*words) - {"OK"}
