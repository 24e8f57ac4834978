"""Starts the built server and talks to it, for the scripts in this folder."""
import os
import socket
import subprocess
import time
from concurrent.futures import ThreadPoolExecutor
from contextlib import contextmanager

PORT = int(os.environ["PORT"])
TOKENS = {"coordinator": "coordinator-token-1234", "tablet": "front-door-token-1234"}
DATE = "2025-01-07"
QUOTA = 10_000


@contextmanager
def running_server(senders=1):
    """Each role has that many tokens, and each token has its own quota."""
    settings = {
        f"{role.upper()}_TOKENS": ",".join(f"{role}{n}:{token}-{n}" for n in range(senders))
        for role, token in TOKENS.items()
    }
    command = [os.environ["PROGRAM"], "--listen", f"127.0.0.1:{PORT}", "--zone", "Europe/London"]
    with subprocess.Popen(command, env=os.environ | settings, stdout=subprocess.PIPE) as server:
        try:
            assert server.stdout.readline().startswith(b"listening")
            yield server
        finally:
            server.kill()


def send(role, lines, sender=0):
    """Sends lines on a new connection, and returns all that comes back after the sign-in."""
    with socket.create_connection(("127.0.0.1", PORT), timeout=120) as connection:
        request = [f"AUTH {role} {TOKENS[role]}-{sender}", *lines, ""]
        connection.sendall("\n".join(request).encode())
        connection.shutdown(socket.SHUT_WR)
        replies = connection.makefile().read().splitlines()
    assert replies[0] == "OK", replies[0]
    return replies[1:]


def save_all(role, lines, connections=40, sender=0):
    """Sends writes on many connections at once. Each has to be accepted."""
    shares = [lines[n::connections] for n in range(connections)]
    with ThreadPoolExecutor(connections) as pool:
        for share, replies in zip(shares, pool.map(lambda share: send(role, share, sender), shares)):
            assert replies == ["OK"] * len(share), set(replies)


def save_events(events, tablets):
    """Sends events from as many of these tablets as their quotas call for."""
    assert len(events) <= QUOTA * len(tablets)
    for tablet, start in zip(tablets, range(0, len(events), QUOTA)):
        save_all("tablet", events[start:start + QUOTA], sender=tablet)


def at(hour, seconds):
    return f"{DATE}T{time.strftime('%H:%M:%S', time.gmtime(hour * 3600 + seconds))}Z"
