"""What the scripts in this folder share: a scripted engine, the built bridge, and its clients."""
import contextlib
import os
import socket
import socketserver
import subprocess
import threading

PORT = int(os.environ["PORT"])
FELL_BEHIND = "the search was cut short, since its lines aren't being read"


def expect(actual, expected):
    assert actual == expected, f"expected {str(expected)[:300]}, and got {str(actual)[:300]}"


def failure(why):
    return [f"info string error: {why}", "bestmove 0000"]


class Engine(socketserver.StreamRequestHandler):
    """One connection of a scripted engine. A subclass's `obey` gets the words of each command but
    `uci` and `isready`."""

    disable_nagle_algorithm = True

    def handle(self):
        with contextlib.suppress(ConnectionError):
            for line in self.rfile:
                words = line.decode().split()
                if words == ["uci"]:
                    self.say("id name Scripted\nid author Nobody\nuciok\n")
                elif words == ["isready"]:
                    self.say("readyok\n")
                else:
                    self.obey(words)

    def say(self, text):
        self.wfile.write(text.encode())


@contextlib.contextmanager
def running_bridge(engine_class, **variables):
    """Starts an engine, and a bridge to it with these further environment variables."""
    with socketserver.ThreadingTCPServer(("127.0.0.1", 0), engine_class) as engine:
        engine.daemon_threads = True
        threading.Thread(target=engine.serve_forever, args=[0.05], daemon=True).start()
        addresses = ["--listen", f"127.0.0.1:{PORT}", "--engine", "%s:%d" % engine.server_address]
        bridge = subprocess.Popen(
            [os.environ["PROGRAM"], *addresses],
            stdout=subprocess.PIPE,
            env={**os.environ, **variables},
        )
        try:
            assert bridge.stdout.readline().startswith(b"listening")
            yield bridge
        finally:
            bridge.kill()
            bridge.wait()
            engine.shutdown()


class Client(contextlib.AbstractContextManager):
    def __init__(self, timeout=30):
        self.socket = socket.create_connection(("127.0.0.1", PORT), timeout)
        self.socket.setsockopt(socket.IPPROTO_TCP, socket.TCP_NODELAY, 1)
        self.unread = b""

    def __exit__(self, *_):
        self.socket.close()

    def send(self, text):
        self.socket.sendall(text.encode())

    def ask(self, text, until="bestmove"):
        self.send(text)
        return self.read(until)

    def read(self, until="bestmove"):
        """Returns the lines up to the first that begins with `until`, or else up to the end of the
        connection. It takes many lines at a time, to keep up with a flood."""
        lines = []
        while True:
            start = -1 if until is None else (b"\n" + self.unread).find(f"\n{until}".encode())
            end = self.unread.find(b"\n", start) if start >= 0 else -1
            size = (end if end >= 0 else self.unread.rfind(b"\n")) + 1
            lines += self.unread[:size].decode().split("\n")[:-1]
            self.unread = self.unread[size:]
            if end >= 0:
                return lines
            received = self.socket.recv(1 << 20)
            if not received:
                expect(self.unread, b"")
                return lines
            self.unread += received
