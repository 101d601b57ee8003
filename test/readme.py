#!/usr/bin/env python3
# README.md's examples run as shown, in order.
import os
import re
import shutil
import subprocess
import textwrap
from pathlib import Path

project = Path(__file__).resolve().parent.parent
readme = (project / "README.md").read_text()
shutil.copytree(project / "examples", "examples")
assert textwrap.indent(Path("examples/first.txt").read_text(), "    ") in readme

examples = re.findall(r"^    \$ walkthrough (.*)\n((?:    .*\n)*)", readme, re.M)
assert 0 < len(examples) == readme.count("$ walkthrough")
for command, shown in examples:
    done = subprocess.run([os.environ["PROGRAM"], *command.split()], capture_output=True, text=True)
    assert (done.returncode, done.stdout) == (0, textwrap.dedent(shown)), done
