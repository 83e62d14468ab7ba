"""Runs that fill a server."""
from concurrent.futures import ThreadPoolExecutor

from support.server import Client

ISSUED = "2027-01-07T00Z"
LONG_FIELDS = [f"{'f' * 30}{i:02}" for i in range(32)]
WIDE = f"{'w' * 32}@{ISSUED}"
LARGE = f"large@{ISSUED}"


def grid_of(point_count):
    return f"lat=0..{(point_count - 1) / 1e6:.6f}/0.000001 lon=0"


class Loader:
    """Sends pieces over several connections, so that they share the waits for the disk."""

    def __init__(self, connection_count):
        self.producers = [Client(is_producer=True) for _ in range(connection_count)]

    def load(self, run, point_count, fields, lead_count):
        """Begins the run and sends its pieces. Returns the words of the replies that weren't OK."""
        declared = f"{grid_of(point_count)} hours=0..{lead_count - 1} fields={','.join(fields)}"
        reply = self.producers[0].reply_to(f"BEGIN {run} {declared}")
        if reply[0] != "OK":
            return {reply[1]}

        def send(producer, share):
            numbers = "1 " * point_count
            puts = [f"PUT {run} {f} {lead} {numbers}\n" for f in share for lead in range(lead_count)]
            producer.socket.sendall("".join(puts).encode())
            return {producer.replies.readline().split()[-1] for _ in puts}

        count = len(self.producers)
        with ThreadPoolExecutor(count) as pool:
            words = pool.map(send, self.producers, (fields[i::count] for i in range(count)))
            return set().union(*words) - {"OK"}


def commit_wide_run(producer):
    """Its rows are the longest that there can be, for 10,000 hours."""
    producer.ask(f"BEGIN {WIDE} lat=0 lon=0 hours=0,9999 fields={','.join(LONG_FIELDS)}")
    for field in LONG_FIELDS:
        for lead in [0, 9999]:
            producer.ask(f"PUT {WIDE} {field} {lead} -999999.999")
    producer.ask(f"COMMIT {WIDE}")


def filler(number):
    return f"filler{number}@{ISSUED}"


def commit_fillers(producer, numbers):
    """Commits a run of 4 MB for each number, until a piece gets `full`. Returns how many."""
    count = 0
    for run in map(filler, numbers):
        producer.ask(f"BEGIN {run} lat=0..9.9/0.1 lon=0..9.9/0.1 hours=0..99 fields=t")
        for lead in range(100):
            if (reply := producer.reply_to(f"PUT {run} t {lead} {'1 ' * 10_000}")) != ["OK"]:
                assert reply == ["ERR", "full"], reply
                return count
        producer.ask(f"COMMIT {run}")
        count += 1
    return count


def begin_large_run(producer):
    producer.ask(f"BEGIN {LARGE} lat=0..9.99/0.01 lon=0..19.99/0.01 hours=0..7 fields=t")


def large_piece(value):
    return f"PUT {LARGE} t 0 {f'{value} ' * 2_000_000}"
