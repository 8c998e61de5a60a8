#!/usr/bin/env python3
"""Runs the built bridge on real sockets, against a scripted engine: many clients at once, the
largest lines and solves, floods from either side, an engine that ignores a stop, a client that
closes its sending side, and a shutdown."""
import contextlib
import socket
import threading
import time
from concurrent.futures import ThreadPoolExecutor

from harness import FELL_BEHIND, Client, Engine, expect, failure, running_bridge

LONGEST_COMMAND = 16 << 10
LONGEST_REPLY = 64 << 10
OUT_AND_BACK = " g1f3 g8f6 f3g1 f6g8"


class ScriptedEngine(Engine):
    """Its "move" is the last word of the position. `go nodes N` makes it send N info lines,
    `go depth N` one of N bytes, `go infinite` waits for a stop, and `go movetime N` never ends.
    For `go mate N depth D`, each searchmove mates in N, with a pv of D moves."""

    moves = []  # of the positions that it has been given, in order
    move = None
    is_stoppable = False

    def obey(self, words):
        bestmove = f"bestmove {self.move}\n"
        if words[0] == "position":
            self.move = words[-1]
            self.moves.append(self.move)
        elif words == ["go", "infinite"]:
            self.is_stoppable = True
            self.say("info depth 1\n")
        elif words == ["stop"] and self.is_stoppable:
            self.is_stoppable = False
            self.say(f"info pv {self.move}\n{bestmove}")
        elif words[:2] == ["go", "nodes"]:
            self.say(f"info pv {self.move}\n" * int(words[2]) + bestmove)
        elif words[:2] == ["go", "depth"]:
            self.say("info string ".ljust(int(words[2]), "x") + f"\n{bestmove}")
        elif words[:2] == ["go", "mate"]:
            pv = f" {words[-1]}" * int(words[4])
            self.say(f"info score mate {words[2]} pv{pv}\nbestmove {words[-1]}\n")
        elif words[:2] == ["go", "movetime"]:
            self.say("info depth 1\n")


def search(client, move, info_count=1, start="startpos moves"):
    told = client.ask(f"position {start} {move}\ngo nodes {info_count}\n")
    expect(told, [f"info pv {move}"] * info_count + [f"bestmove {move}"])


def handshake():
    with Client() as client:
        expect(client.ask("uci\n", "uciok"), ["id name Scripted", "id author Nobody", "uciok"])


def many_clients():
    def change_mind(number):
        with Client() as client:
            for turn in range(10):
                client.ask("position startpos moves h2h3\ngo infinite\n", "info depth")
                expect(client.ask("ucinewgame\n"), failure("the search was abandoned"))
                # The move number makes each of these searches' answers different.
                search(client, number * 10 + turn, start="fen 4k3/8/8/8/8/8/8/4K3 w - - 0")

    with ThreadPoolExecutor(200) as pool:
        list(pool.map(change_mind, range(200)))


def largest_lines():
    with Client() as client:
        moves = f"{OUT_AND_BACK * 817} g1f3 g8f6 e2e4"
        position = f"position startpos moves{moves}".ljust(LONGEST_COMMAND)
        told = client.ask(f"{position}\ngo depth {LONGEST_REPLY}\n")
        expect(told, ["info string ".ljust(LONGEST_REPLY, "x"), "bestmove e2e4"])

        told = client.ask(f"go depth {LONGEST_REPLY + 1}\n")
        expect(told, failure("the engine sent a line that's too long"))
        expect(client.ask(f"{position} \n"), ["info string error: the line is too long"])


def most_moves():
    with Client() as client:
        # The engine's "move" is the last counter of the FEN that it gets in place of the passes.
        passes = "position startpos moves" + " 0000" * 3272
        tries = "go nodes 1 searchmoves" + " g1f3" * 3271
        expect(client.ask(f"{passes}\n{tries} e2e4\n"), ["info pv 1", "bestmove 1"])
        told = client.ask(f"{tries} e2e5\n")
        expect(told, failure("illegal move e2e5"))


def expect_cooked(told, move_count, goal, pv_size):
    moves = sorted({line.split()[3] for line in told[:-2]})
    expect(len(moves), move_count)
    keys = [f"info string key {move} mate {goal} pv" + f" {move}" * pv_size for move in moves]
    expect(told, keys + ["info string result: cooked", f"bestmove {moves[0]}"])


def largest_solves():
    with Client() as client:
        # This has the most legal moves that a game is known to reach, and each pv fills a line.
        position = "position fen R6R/3Q4/1Q4Q1/4Q3/2Q4Q/Q4Q2/pp1Q4/kBNN1KB1 w - -"
        expect_cooked(client.ask(f"{position}\ngo solve mate 1 depth 13103\n"), 218, 1, 13103)

        position = f"position startpos moves{OUT_AND_BACK * 818}"
        expect_cooked(client.ask(f"{position}\ngo solve mate 1 depth 1\n"), 20, 1, 1)
        tries = "go solve mate 1 depth 1 searchmoves" + " g1f3 e2e4" * 1634
        expect_cooked(client.ask(f"{tries}\n"), 2, 1, 1)


def many_solves():
    def ask(number):
        with Client() as client:
            told = client.ask(f"position startpos\ngo solve mate {number} depth 1\n")
            expect_cooked(told, 20, number, 1)

    with ThreadPoolExecutor(200) as pool:
        list(pool.map(ask, range(1, 201)))


def many_quick_searches():
    with contextlib.ExitStack() as stack:
        first, *clients = [stack.enter_context(Client()) for _ in range(201)]
        first.ask("position startpos\ngo infinite\n", "info depth")

        # Each go fills a line, and only its last word says whether it's quick.
        go = "go nodes 1" + " movetime 1" * 1487
        for number, client in enumerate(clients, 1):
            position = f"position fen 4k3/8/8/8/8/8/8/4K3 w - - 0 {number}"
            line = f"{go} movetime {1000 + number % 2}".ljust(LONGEST_COMMAND)
            expect(client.ask(f"{position}\n{line}\nisready\n", "readyok"), ["readyok"])

        ScriptedEngine.moves.clear()
        first.ask("stop\n")
        for number, client in enumerate(clients, 1):
            expect(client.read(), [f"info pv {number}", f"bestmove {number}"])
        expect(list(map(int, ScriptedEngine.moves)), [*range(2, 201, 2), *range(1, 201, 2)])


def flooding_engine():
    with Client() as client, Client() as deaf:
        search(client, "e2e4", info_count=50_000)

        # This one doesn't read its 26 MB, and the other is served all the same.
        deaf.ask("position startpos moves h2h3\ngo nodes 2000000\n", "info")
        search(client, "d2d4")
        expect(deaf.read()[-2:], failure(FELL_BEHIND))


def flooding_client():
    is_done = threading.Event()

    def flood():
        with Client() as client:
            while not is_done.is_set():
                client.ask("position startpos\nstop\n" * 10_000 + "isready\n", "readyok")

    with ThreadPoolExecutor(4) as pool, Client() as client:
        floods = [pool.submit(flood) for _ in range(4)]
        try:
            for _ in range(50):
                search(client, "e2e4")
        finally:
            is_done.set()
        for each in floods:
            each.result()


def ignored_stop():
    with Client() as client:
        client.ask("position startpos moves h2h3\ngo movetime 1\n", "info depth")
        expect(client.ask("stop\n"), failure("the engine didn't finish a stopped search"))
        search(client, "e2e4")


def half_closed():
    with Client() as gone, Client() as client:
        gone.ask("position startpos moves h2h3\ngo infinite\n", "info depth")
        gone.socket.shutdown(socket.SHUT_WR)
        search(client, "e2e4")
        why = "the search was abandoned, since this connection is closing"
        expect(gone.read(until=None), failure(why))


def shut_down(bridge):
    with Client() as client:
        client.ask("position startpos\ngo infinite\n", "info depth")
        bridge.terminate()
        expect(client.read(), failure("the bridge is shutting down"))
    expect(bridge.wait(10), 0)


def main():
    with running_bridge(ScriptedEngine) as bridge:
        for check in [
            handshake, many_clients, largest_lines, most_moves, largest_solves, many_solves,
            many_quick_searches, flooding_engine, flooding_client, ignored_stop, half_closed,
        ]:
            started = time.monotonic()
            check()
            print(f"{check.__name__}: {time.monotonic() - started:.1f} s", flush=True)
        shut_down(bridge)


main()
