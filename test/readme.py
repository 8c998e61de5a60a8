#!/usr/bin/env python3
"""Runs README.md's example, and expects the output that it shows. Only the ports and the path of
the built program are changed."""
import pathlib
import re
import subprocess

from harness import PORT, expect

PROJECT = pathlib.Path(__file__).resolve().parent.parent


def block(language):
    """Returns README.md's first fenced block in this language, with ports that are free."""
    text = re.search(f"```{language}\n(.*?)```", (PROJECT / "README.md").read_text(), re.DOTALL)[1]
    return re.sub(r"\b900([01])\b", lambda port: str(PORT + int(port[1])), text)


def main():
    build, commands = block("sh").split("\n", 1)
    expect(build, "stet build")
    commands = commands.replace("tmp/main", '"$PROGRAM"')
    printed = subprocess.check_output(["sh", "-c", commands], cwd=PROJECT, text=True, timeout=60)
    expect(printed.splitlines(), block("text").splitlines())


main()
