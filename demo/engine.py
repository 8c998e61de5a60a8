"""A scripted engine for README.md's example. It plays no chess, and only knows a solve of Morphy's
mate in two. It gives any other search no score and no move.

Usage: python3 demo/engine.py PORT"""
import socketserver
import sys

MORPHY = "position fen kbK5/pp6/1P6/8/8/8/8/R7 w - - 0 1".split()


def answer(position, go):
    if position != MORPHY or go[:3] != ["go", "mate", "2"] or go[-2] != "searchmoves":
        return "info string this script only knows go solve mate 2 of one problem\nbestmove 0000\n"
    move = go[-1]
    score = "mate 2 pv a1a6 b7a6 b6b7" if move == "a1a6" else "cp 0"
    return f"info depth 3 score {score}\nbestmove {move}\n"


class Engine(socketserver.StreamRequestHandler):
    def handle(self):
        position = None
        for line in self.rfile:
            words = line.decode().split()
            if words == ["uci"]:
                self.wfile.write(b"id name Scripted\nuciok\n")
            elif words == ["isready"]:
                self.wfile.write(b"readyok\n")
            elif words[:1] == ["position"]:
                position = words
            elif words[:1] == ["go"]:
                self.wfile.write(answer(position, words).encode())


class Server(socketserver.ThreadingTCPServer):
    allow_reuse_address = True
    daemon_threads = True


Server(("127.0.0.1", int(sys.argv[1])), Engine).serve_forever()
