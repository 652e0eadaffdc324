#!/usr/bin/env python3
# README.md's first draw has to run as it's shown.
import os
import subprocess
import textwrap
from pathlib import Path

project = Path(__file__).resolve().parent.parent
example = "examples/small.txt"
draw = subprocess.run(
    [os.environ["PROGRAM"], project / example], stdout=subprocess.PIPE, text=True, check=True
).stdout

readme = (project / "README.md").read_text()
for block in [(project / example).read_text(), f"stet build\ntmp/main {example}\n", draw]:
    assert f"\n\n{textwrap.indent(block, '    ')}\n" in readme, block
