#!/usr/bin/env python3
"""Runs each command in README.md, and checks that it prints any output that's shown below it."""
import os
import re
import subprocess
from pathlib import Path

ROOT = Path(__file__).resolve().parent.parent
EXAMPLE = r"^    tmp/main ([^\n]*)\n(?:\n```\n(.*?)```)?"

examples = re.findall(EXAMPLE, (ROOT / "README.md").read_text(), re.M | re.S)
assert any(shown for _, shown in examples)
for arguments, shown in examples:
    words = [str(ROOT / word) if "/" in word else word for word in arguments.split()]
    output = subprocess.check_output([os.environ["PROGRAM"], *words], text=True)
    assert shown in output, f"{arguments} printed:\n{output}"
