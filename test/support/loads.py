"""The runs that several scripts use, and how they're loaded."""
import datetime
import itertools
from concurrent.futures import ThreadPoolExecutor

from support.server import Client

ISSUED = "2027-01-07T00Z"
WIDE = f"{'w' * 32}@{ISSUED}"
STATIONS = f"{'s' * 32}@{ISSUED}"
LARGE = f"large@{ISSUED}"

MAX_POINTS = 2_000_000

# The most fields, with the longest names, and then as a request has them.
LONG_FIELDS = [f"{'f' * 30}{i:02}" for i in range(32)]
LONG_FIELDS_TEXT = ",".join(LONG_FIELDS)


def hour(lead):
    return f"{datetime.datetime(2027, 1, 7) + datetime.timedelta(hours=lead):%Y-%m-%dT%HZ}"


def grid_of(point_count):
    return f"lat=0..{(point_count - 1) / 1e6:.6f}/0.000001 lon=0"


def largest_grid(south=0):
    return f"lat={south}..{south + 9}.99/0.01 lon=0..19.99/0.01"


def largest_values(value):
    """The text of a piece that has this value at each point of the largest grid."""
    return f"{value} " * MAX_POINTS


def send_run(producer, run, grid, leads, fields, numbers):
    """Begins a run, and sends its pieces until one gets `full`. Returns how many were accepted.
    `numbers` gives the text of the piece at a lead."""
    producer.ask(f"BEGIN {run} {grid} hours={','.join(map(str, leads))} fields={','.join(fields)}")
    for count, (field, lead) in enumerate(itertools.product(fields, leads)):
        if (reply := producer.reply_to(f"PUT {run} {field} {lead} {numbers(lead)}")) != ["OK"]:
            assert reply == ["ERR", "full"], reply
            return count
    return len(fields) * len(leads)


def commit_run(producer, run, grid, leads, fields, numbers):
    """Sends a run that has to fit, and commits it."""
    accepted = send_run(producer, run, grid, leads, fields, numbers)
    assert accepted == len(fields) * len(leads), f"{run} got `full` after {accepted} pieces"
    producer.ask(f"COMMIT {run}")


class Loader:
    """Sends pieces over several connections, so that they share the waits for the disk."""

    def __init__(self, connection_count):
        self.producers = [Client(is_producer=True) for _ in range(connection_count)]

    def load(self, run, point_count, fields, lead_count):
        """Begins the run and sends its pieces. Returns the words of the replies that weren't OK."""
        declared = f"{grid_of(point_count)} hours=0..{lead_count - 1} fields={','.join(fields)}"
        reply = self.producers[0].reply_to(f"BEGIN {run} {declared}")
        if reply[0] != "OK":
            return {reply[1]}

        def send(producer, share):
            numbers = "1 " * point_count
            puts = [f"PUT {run} {f} {lead} {numbers}\n" for f in share for lead in range(lead_count)]
            producer.socket.sendall("".join(puts).encode())
            return {producer.replies.readline().split()[-1] for _ in puts}

        count = len(self.producers)
        with ThreadPoolExecutor(count) as pool:
            words = pool.map(send, self.producers, (fields[i::count] for i in range(count)))
            return set().union(*words) - {"OK"}


def commit_wide_run(producer):
    """Its rows are the longest that there can be, for 10,000 hours."""
    commit_run(producer, WIDE, "lat=0 lon=0", [0, 9999], LONG_FIELDS, lambda _: "-999999.999")


def load_stations(connection_count):
    """Sends the run that takes the most room to remove. Returns the words of any refusals."""
    return Loader(connection_count).load(STATIONS, 1, LONG_FIELDS, 512)


def filler(number):
    return f"filler{number}@{ISSUED}"


def commit_fillers(producer, numbers):
    """Commits a run of 4 MB for each number, until a piece gets `full`. Returns how many."""
    grid, count = "lat=0..9.9/0.1 lon=0..9.9/0.1", 0
    for run in map(filler, numbers):
        if send_run(producer, run, grid, range(100), ["t"], lambda _: "1 " * 10_000) < 100:
            break
        producer.ask(f"COMMIT {run}")
        count += 1
    return count


def begin_large_run(producer):
    producer.ask(f"BEGIN {LARGE} {largest_grid()} hours=0..7 fields=t")


def large_piece(value):
    return f"PUT {LARGE} t 0 {largest_values(value)}"
