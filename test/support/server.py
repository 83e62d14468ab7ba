"""Starts the built server, and talks to it. The test runner sets PROGRAM and PORT."""
import atexit
import contextlib
import os
import secrets
import shutil
import socket
import subprocess

ADDRESS = ("127.0.0.1", int(os.environ["PORT"]))
TOKENS = {name: secrets.token_hex(16) for name in ["ann", "bob"]}


def start(**settings):
    tokens = ",".join(f"{name}:{token}" for name, token in TOKENS.items())
    process = subprocess.Popen(
        [os.environ["PROGRAM"], "--listen", "%s:%d" % ADDRESS],
        env={**os.environ, **settings, "TOKENS": tokens},
        stdout=subprocess.PIPE,
    )
    atexit.register(process.kill)
    assert process.stdout.readline().startswith(b"listening"), "the server didn't start"
    return process


@contextlib.contextmanager
def new_server(megabytes):
    server = start(STET_MEMORY=f"{megabytes}M")
    yield
    server.kill()
    server.wait()
    shutil.rmtree("data")


class Client:
    def __init__(self, is_producer=False):
        self.socket = socket.create_connection(ADDRESS, timeout=60)
        self.replies = self.socket.makefile()
        if is_producer:
            self.ask(f"AUTH {TOKENS['ann']}")

    def close(self):
        self.replies.close()
        self.socket.close()

    def is_closed_by_server(self):
        return self.replies.read() == ""

    def reply_to(self, request):
        self.socket.sendall(f"{request}\n".encode())
        return self.replies.readline().split()

    def ask(self, request):
        """Returns the words after OK."""
        reply = self.reply_to(request)
        assert reply[:1] == ["OK"], f"{request[:200]} gave {reply}"
        return reply[1:]

    def listing(self, request):
        """Returns the words after the count, and the lines that follow."""
        count, *rest = self.ask(request)
        return rest, [self.replies.readline().rstrip("\n") for _ in range(int(count))]

    def fetch_all(self, query, batch_size):
        cursor, _ = self.ask(query)
        rows = []
        while True:
            status, batch = self.listing(f"FETCH {cursor} {batch_size}")
            rows += batch
            if status == ["done"]:
                return rows
