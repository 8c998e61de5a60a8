#!/usr/bin/env python3
"""Runs the built bridge under a memory limit, with nearly every slot taken by a client that has
stopped reading, while the engine floods them with lines."""
import contextlib
import os
import select
import socket
import socketserver
import subprocess
import threading
import time

PORT = int(os.environ["PORT"])
MORPHY = b"position fen kbK5/pp6/1P6/8/8/8/8/R7 w - -\n"
FELL_BEHIND = (
    b"info string error: the search was cut short, since its lines aren't being read\n"
    b"bestmove 0000\n"
)


class FloodingEngine(socketserver.BaseRequestHandler):
    """Answers `go infinite` with its server's `line`, again and again until it's stopped."""

    def handle(self):
        with contextlib.suppress(ConnectionError):
            self.play()

    def play(self):
        flood = self.server.line * (1 + (16 << 10) // len(self.server.line))
        unread, is_searching = b"", False
        while True:
            if is_searching and not select.select([self.request], [], [], 0)[0]:
                self.request.sendall(flood)
                continue
            received = self.request.recv(4096)
            if not received:
                return
            *lines, unread = (unread + received).split(b"\n")
            for line in lines:
                if line == b"uci":
                    self.request.sendall(b"uciok\n")
                elif line == b"isready":
                    self.request.sendall(b"readyok\n")
                elif line == b"go infinite":
                    is_searching = True
                elif line == b"go depth 1" or (line == b"stop" and is_searching):
                    is_searching = False
                    self.request.sendall(b"bestmove a1a6\n")


@contextlib.contextmanager
def running_bridge(memory, line):
    with socketserver.ThreadingTCPServer(("127.0.0.1", 0), FloodingEngine) as engine:
        engine.daemon_threads, engine.line = True, line
        threading.Thread(target=engine.serve_forever, args=[0.05], daemon=True).start()
        addresses = ["--listen", f"127.0.0.1:{PORT}", "--engine", "%s:%d" % engine.server_address]
        bridge = subprocess.Popen(
            [os.environ["PROGRAM"], *addresses],
            stdout=subprocess.PIPE,
            env={**os.environ, "STET_MEMORY": memory},
        )
        try:
            assert bridge.stdout.readline().startswith(b"listening")
            yield bridge
        finally:
            bridge.kill()
            bridge.wait()
            engine.shutdown()


def connect():
    return socket.create_connection(("127.0.0.1", PORT), timeout=60)


def read_until(client, last):
    told = bytearray()
    while not told.endswith(last):
        received = client.recv(1 << 20)
        assert received, f"the connection closed after {bytes(told[-200:])}"
        told += received
    return told


def flood_deaf_clients(memory, deaf_count, line):
    with running_bridge(memory, line) as bridge, contextlib.ExitStack() as stack:
        *deaf, reader = [stack.enter_context(connect()) for _ in range(deaf_count + 1)]

        # A search is queued by the time that anything arrives for its client, which only peeks.
        for client in deaf:
            client.sendall(MORPHY + b"go infinite\nisready\n")
            assert client.recv(8, socket.MSG_PEEK)

        reader.sendall(MORPHY + b"go depth 1\n")
        assert read_until(reader, b"\n") == b"bestmove a1a6\n"

        # Each has lost its own search, and no line before that.
        for client in deaf:
            told = read_until(client, b"bestmove 0000\n").replace(b"readyok\n", b"", 1)
            assert len(told) > 1 << 20
            assert told == line * ((len(told) - len(FELL_BEHIND)) // len(line)) + FELL_BEHIND
        assert bridge.poll() is None


def main():
    for memory, deaf_count, line in [
        ("64M", 7, b"info depth 1\n"),
        ("64M", 7, b"info\n"),
        ("256M", 31, b"info depth 1\n"),
        ("256M", 31, b"info\n"),
        # These go up to the longest line that an engine may send.
        *(("64M", 7, b"info ".ljust(1 << power, b"x") + b"\n") for power in range(3, 17)),
    ]:
        started = time.monotonic()
        flood_deaf_clients(memory, deaf_count, line)
        took = time.monotonic() - started
        print(f"{deaf_count} clients at {memory}, {len(line)}-byte lines: {took:.1f} s", flush=True)


main()
