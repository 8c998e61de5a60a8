"""Sends commands to a bridge on this machine, and prints what it says up to a bestmove.

Usage: python3 demo/ask.py PORT 'position ...' 'go ...'"""
import contextlib
import socket
import sys
import time


def connect(port):
    """Waits for the bridge and its engine, which may only just have been started."""
    deadline = time.monotonic() + 20
    while time.monotonic() < deadline:
        with contextlib.suppress(ConnectionRefusedError):
            bridge = socket.create_connection(("127.0.0.1", port)).makefile("rw")
            print("isready", file=bridge, flush=True)
            if bridge.readline() == "readyok\n":
                return bridge
            bridge.close()
        time.sleep(0.2)
    sys.exit(f"there's no bridge with an engine on port {port}")


def main():
    port, *commands = sys.argv[1:]
    bridge = connect(int(port))
    print(*commands, sep="\n", file=bridge, flush=True)
    for line in bridge:
        print(line, end="", flush=True)
        if line.startswith("bestmove"):
            break


main()
