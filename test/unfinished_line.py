#!/usr/bin/env python3
"""Has a client close its sending side partway through a line, which a scene can't do. Its whole
requests are answered, and the unfinished one isn't carried out."""
import socket

from support.loads import ISSUED, commit_run
from support.server import Client, Server

RUN = f"m@{ISSUED}"

Server()
ann = Client(is_producer=True)
commit_run(ann, RUN, "lat=0 lon=0", [0, 1], ["t"], lambda lead: str(lead + 1))
ann.socket.sendall(f"PIN\nPOINT t 0,0 {ISSUED}\nFETCH 1 1\nDROP {RUN}".encode())
ann.socket.shutdown(socket.SHUT_WR)
replies = ann.replies.read().splitlines()
assert replies == ["OK 1", RUN, "OK 1 1", "OK 1 done", f"{ISSUED} 0,0 t=1:{RUN}+0"], replies
assert Client().listing("PIN") == ([], [RUN])
