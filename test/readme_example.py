#!/usr/bin/env python3
"""Runs README.md's example, which has to print just what it says."""
import os
import re
import subprocess
from pathlib import Path

project = Path(__file__).resolve().parent.parent
section = (project / "README.md").read_text().split("\n## An example\n")[1].split("\n## ")[0]
lines = re.findall(r"^    (.*)", section, re.MULTILINE)
expected = [line.removeprefix("# prints ") for line in lines if line.startswith("# prints ")]
script = "\n".join(lines).replace("2525", os.environ["PORT"])

os.symlink(os.environ["PROGRAM"], "root-witness")
settings = {"PATH": f"{Path.cwd()}:{os.environ['PATH']}", "TMPDIR": Path.cwd()}
with open("printed", "w") as printed:
    subprocess.run(["sh", "-ec", script], cwd=project, env=settings, stdout=printed, timeout=120,
                   check=True)
printed = Path("printed").read_text().splitlines()
assert expected and printed == expected, printed
