#!/usr/bin/env python3
"""Kills the built program again and again, and makes its writes fail, until it finishes."""
import os
import resource
import subprocess

import exports
import kills

PROGRAM = os.environ["PROGRAM"]
OPTIONS = ["--checkpoint-bytes", "1000000", "--max-open-files", "13"]

export, expected = exports.make(200_000, 2000)
with open("export.csv", "wb") as file:
    file.write(export)


def sizes(folder):
    return {entry.name: entry.stat().st_size for entry in os.scandir(folder + "/sites")}


def finish(folder):
    subprocess.run([PROGRAM, "export.csv", folder] + OPTIONS, check=True)
    exports.check(folder, expected)


for folder, source in [("killed-file", "export.csv"), ("killed-pipe", "-")]:
    for site in [0, 300, 700, 1100, 1500]:
        with subprocess.Popen(["cat", "export.csv"], stdout=subprocess.PIPE) as writer:
            run = subprocess.Popen([PROGRAM, source, folder] + OPTIONS, stdin=writer.stdout)
            kills.when_file_appears(run, "%s/sites/S%d.csv" % (folder, site))
    finish(folder)

# A limit on the size of files makes a write fail partway, as a full disk does.
limit = max(len(contents) for contents in expected.values()) * 3 // 4
run = subprocess.run(
    [PROGRAM, "export.csv", "full"] + OPTIONS,
    preexec_fn=lambda: resource.setrlimit(resource.RLIMIT_FSIZE, (limit, limit)),
)
assert run.returncode == 3

# The last record is far past the checkpoint.
before = sizes("full")
with open("changed.csv", "wb") as file:
    file.write(export[:-2] + b"!\n")
assert subprocess.run([PROGRAM, "changed.csv", "full"]).returncode == 1
assert sizes("full") == before

finish("full")

# An edit that keeps a file's size is found among thousands of files.
with open("full/sites/S1500.csv", "r+b") as file:
    file.write(b"R")
run = subprocess.run([PROGRAM, "export.csv", "full"] + OPTIONS, stderr=subprocess.PIPE)
assert run.returncode == 1 and b"sites/S1500.csv" in run.stderr, run

with open("full/sites/S1500.csv", "r+b") as file:
    file.write(b"r")
finish("full")
