#!/usr/bin/env python3
"""Runs the built bridge under a memory limit, with nearly every slot taken by a client that has
stopped reading, while the engine floods them with lines."""
import contextlib
import select
import socket
import time

from harness import FELL_BEHIND, Client, Engine, expect, failure, running_bridge

MORPHY = "position fen kbK5/pp6/1P6/8/8/8/8/R7 w - -\n"


class FloodingEngine(Engine):
    """Answers `go infinite` with `line`, again and again until it's stopped."""

    rbufsize = 0  # A `stop` that was read ahead would be hidden from `select`.
    line = None
    is_searching = False

    def obey(self, words):
        if words == ["go", "infinite"]:
            self.is_searching = True
            flood = f"{self.line}\n" * (1 + (16 << 10) // (len(self.line) + 1))
            while not select.select([self.request], [], [], 0)[0]:
                self.say(flood)
        elif words == ["go", "depth", "1"] or (words == ["stop"] and self.is_searching):
            self.is_searching = False
            self.say("bestmove a1a6\n")


def flood_deaf_clients(memory, deaf_count, line):
    FloodingEngine.line = line
    with contextlib.ExitStack() as stack:
        bridge = stack.enter_context(running_bridge(FloodingEngine, STET_MEMORY=memory))
        *deaf, reader = [stack.enter_context(Client(timeout=60)) for _ in range(deaf_count + 1)]

        # A search is queued by the time that anything arrives for its client, which only peeks.
        for client in deaf:
            client.send(f"{MORPHY}go infinite\nisready\n")
            assert client.socket.recv(8, socket.MSG_PEEK)

        expect(reader.ask(f"{MORPHY}go depth 1\n"), ["bestmove a1a6"])

        # Each has lost its own search, and no line before that.
        for client in deaf:
            told = client.read()
            told.remove("readyok")
            line_count = len(told) - 2
            assert line_count * (len(line) + 1) > 1 << 20
            expect(told, [line] * line_count + failure(FELL_BEHIND))
        assert bridge.poll() is None


def main():
    for memory, deaf_count, line in [
        ("64M", 7, "info depth 1"),
        ("64M", 7, "info"),
        ("256M", 31, "info depth 1"),
        ("256M", 31, "info"),
        # These go up to the longest line that an engine may send.
        *(("64M", 7, "info ".ljust(1 << power, "x")) for power in range(3, 17)),
    ]:
        started = time.monotonic()
        flood_deaf_clients(memory, deaf_count, line)
        took = time.monotonic() - started
        print(f"{deaf_count} clients at {memory}, {len(line)}-byte lines: {took:.1f} s", flush=True)


main()
