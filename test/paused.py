#!/usr/bin/env python3
# A command whose terminal is paused, as by Ctrl-S or a stalled connection, holds up no other.
import os
import pty
import re
import subprocess
import termios
import time
from pathlib import Path

program = os.environ["PROGRAM"]


def run(command):
    return subprocess.run([program, *command.split()], capture_output=True, text=True, timeout=20)


def check_paused(command, other):
    """Runs the other command while this one waits to print, and returns both exit codes."""
    screen, terminal = pty.openpty()
    termios.tcflow(terminal, termios.TCOOFF)
    paused = subprocess.Popen([program, *command.split()], stdout=terminal, stderr=terminal)
    try:
        time.sleep(0.3)
        exit_code = run(other).returncode
        assert paused.poll() is None, f"{command} didn't wait to print"
    finally:
        termios.tcflow(terminal, termios.TCOON)
        paused.wait()
        os.close(screen)
        os.close(terminal)
    return paused.returncode, exit_code


Path("two.txt").write_text("layout l\nroom r 0,0 1,0 0,1\nfloor 1\ntile a at 0,0 use l\ntile b\nroom r 1,0 1,1 0,1\n")
assert run("bake sound two.txt").returncode == 0
assert run("bake damaged two.txt").returncode == 0
Path("damaged/b.tile").write_text("")

# Each command that's in --help, on a sound building and a damaged one. bake refuses both.
arguments = {"bake": "two.txt", "check": "", "show": "a", "replace": "a two.txt", "options": "a two.txt", "reach": "a/r --width 1"}
assert re.findall(r"^  (\w+) BUILDING", run("--help").stdout, re.M) == list(arguments)
for command, rest in arguments.items():
    for building, exit_code in ("sound", 0), ("damaged", 1):
        exit_codes = check_paused(f"{command} {building} {rest}", f"replace {building} a two.txt")
        assert exit_codes == (2 if command == "bake" else exit_code, exit_code), (command, building, exit_codes)
