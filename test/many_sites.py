#!/usr/bin/env python3
"""Splits a million records into thousands of files, and looks at the running program's limit."""
import os
import resource
import subprocess

import exports

export, expected = exports.make(1_000_000, 5000)
assert len(expected) > 4000

for limit, options in [(16, []), (13, ["--max-open-files", "13"])]:
    folder = "out-%d" % limit
    run = subprocess.Popen([os.environ["PROGRAM"], "-", folder] + options, stdin=subprocess.PIPE)
    run.stdin.write(export)  # This is far more than a pipe holds, so the program is under way.
    assert resource.prlimit(run.pid, resource.RLIMIT_NOFILE) == (limit, limit)
    run.stdin.close()
    assert run.wait() == 0
    exports.check(folder, expected)

# A hard limit that is lower already is kept, and not raised to the default.
run = subprocess.Popen(
    [os.environ["PROGRAM"], "-", "out-inherited"],
    stdin=subprocess.PIPE,
    preexec_fn=lambda: resource.setrlimit(resource.RLIMIT_NOFILE, (13, 13)),
)
run.stdin.write(export)
assert resource.prlimit(run.pid, resource.RLIMIT_NOFILE) == (13, 13)
run.stdin.close()
assert run.wait() == 0
