"""Starts the built server, and talks to it. The test runner sets PROGRAM and PORT."""
import atexit
import contextlib
import os
import secrets
import shutil
import socket
import subprocess

ADDRESS = ("127.0.0.1", int(os.environ["PORT"]))
TOKENS = {name: secrets.token_hex(16) for name in ["ann", "bob"]}


class Server:
    """A running server, with its runs in the folder "data". It's killed when the script ends."""

    def __init__(self, megabytes=None):
        self.settings = {"TOKENS": ",".join(f"{name}:{token}" for name, token in TOKENS.items())}
        if megabytes:
            self.settings["STET_MEMORY"] = f"{megabytes}M"
        self.start()

    def start(self):
        self.process = subprocess.Popen(
            [os.environ["PROGRAM"], "--listen", "%s:%d" % ADDRESS],
            env={**os.environ, **self.settings},
            stdout=subprocess.PIPE,
        )
        atexit.register(self.process.kill)
        assert self.process.stdout.readline().startswith(b"listening"), "the server didn't start"

    def kill(self):
        self.process.kill()
        self.process.wait()

    def kill_and_restart(self):
        self.kill()
        self.start()


@contextlib.contextmanager
def new_server(megabytes):
    """After the block, the server and its runs are gone, so that another can be started."""
    server = Server(megabytes)
    yield server
    server.kill()
    shutil.rmtree("data")


class Client:
    def __init__(self, is_producer=False):
        self.socket = socket.create_connection(ADDRESS, timeout=60)
        self.replies = self.socket.makefile()
        if is_producer:
            self.ask(f"AUTH {TOKENS['ann']}")

    def close(self):
        self.replies.close()
        self.socket.close()

    def is_closed_by_server(self):
        return self.replies.read() == ""

    def reply_to(self, request):
        self.socket.sendall(f"{request}\n".encode())
        return self.replies.readline().split()

    def ask(self, request):
        """Returns the words after OK."""
        reply = self.reply_to(request)
        assert reply[:1] == ["OK"], f"{request[:200]} gave {reply}"
        return reply[1:]

    def listing(self, request):
        """Returns the words after the count, and the lines that follow."""
        count, *rest = self.ask(request)
        return rest, [self.replies.readline().rstrip("\n") for _ in range(int(count))]

    def fetch_all(self, query, batch_size):
        cursor, _ = self.ask(query)
        rows = []
        while True:
            status, batch = self.listing(f"FETCH {cursor} {batch_size}")
            rows += batch
            if status == ["done"]:
                return rows
