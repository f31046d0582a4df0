#!/usr/bin/env python3
"""Runs again on thousands of files that a cut pipe finished, by mistake and then in earnest."""
import os
import subprocess

import exports

export, expected = exports.make(300_000, 3000)
cut = export[: len(export) // 2].rstrip(b"\n")
with open("export.csv", "wb") as file:
    file.write(export)


def run(source, *options, input=b""):
    command = [os.environ["PROGRAM"], source, "out", "--checkpoint-bytes", "4000000", *options]
    return subprocess.run(command + ["--max-open-files", "13"], input=input, capture_output=True)


def stamps():
    paths = [os.path.join(folder, name) for folder, _, names in os.walk("out") for name in names]
    return {path: (os.stat(path).st_size, os.stat(path).st_mtime_ns) for path in paths}


first = run("-", input=cut)
assert first.returncode == 0, first

before = stamps()
wrong = run("export.csv", "--expect-records", "150000")
assert wrong.returncode == 2 and b"found 300000" in wrong.stderr and stamps() == before, wrong

with open("out/sites/export.csv", "wb") as file:
    file.write(export)
before = stamps()
refused = run("-", input=export)
assert refused.returncode == 1 and b"sites/export.csv" in refused.stderr and stamps() == before
os.remove("out/sites/export.csv")

assert run("-", "--expect-records", "150000", input=export).returncode == 2
assert run("-", input=cut).stdout == first.stdout
assert run("export.csv", "--expect-records", "300000").returncode == 0
exports.check("out", expected)
