#!/usr/bin/env python3
"""Runs README.md's examples in order, and compares what each prints with the block that follows it."""
import os
import pathlib
import re
import shutil
import subprocess
import sys

sys.dont_write_bytecode = True
from postgres import skip

if not shutil.which("curl") or subprocess.run(["curl", "--json", "", "--version"], capture_output=True).returncode:
    skip("this needs a curl that has --json")

# `stet run` starts the built program instead, in place of any that's running.
PRELUDE = """
stop() { [ -z "$server" ] || { kill $server; wait $server; }; }
trap stop EXIT
stet() {
  stop
  "$PROGRAM" >&2 & server=$!
  curl -sf --retry 60 --retry-delay 1 --retry-all-errors -o /dev/null 127.0.0.1:$PORT/healthz
}
"""

readme = (pathlib.Path(__file__).parent.parent / "README.md").read_text()
examples = []
for language, text in re.findall(r"^```(\w+)\n(.*?)^```", readme, re.M | re.S):
    if language == "sh":
        examples.append([text.replace("8080", os.environ["PORT"]), ""])
    else:
        examples[-1][1] = text

commands = PRELUDE + "".join(f"{example}echo ---\n" for example, _ in examples)
outputs = subprocess.run(["bash", "-c", commands], stdout=subprocess.PIPE, text=True).stdout.split("---\n")
assert len(outputs) == len(examples) + 1 > 1, outputs

for (example, shown), printed in zip(examples, outputs):
    pattern = re.escape("".join(shown.split())).replace("…", '[^"]+')
    assert re.fullmatch(pattern, "".join(printed.split())), (example, printed)
