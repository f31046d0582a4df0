#!/usr/bin/env python3
"""Splits a large export with no open file to spare. The runtime takes more in such a run."""
import os
import resource
import shutil
import subprocess

import exports


def write_inputs(site_count):
    rows = "".join("R%07d,S%d,%060d\n" % (site, site, 0) for site in range(site_count))
    with open("export.csv", "w") as file:
        file.write("ring,site,note\n" + rows * (3_000_000 // site_count))
    with open("register.csv", "w") as file:
        file.write("code\n" + "".join("S%d\n" % site for site in range(site_count)))


def run_with(arguments, inherited_count, **options):
    inherited = [os.open(os.devnull, os.O_RDONLY) for _ in range(inherited_count)]
    command = [os.environ["PROGRAM"]] + arguments
    run = subprocess.run(command, pass_fds=inherited, capture_output=True, **options)
    for descriptor in inherited:
        os.close(descriptor)
    return run


def finishes(arguments, inherited_count=0, **options):
    """Fails unless the run either finishes, or turns its limit down before it makes the folder."""
    run = run_with(arguments, inherited_count, **options)
    if run.returncode == 2:
        assert b"--max-open-files" in run.stderr and not os.path.exists("out"), run
        return False
    assert run.returncode == 0 and run.stdout.startswith(b"3,000,000 records filed, 0 rejected\n"), run
    shutil.rmtree("out")
    return True


# Inherited files count against the limit. A run that they'd leave short says by how many.
export, expected = exports.make(5000, 100)
crowded = run_with(["-", "crowded", "--max-open-files", "13"], 6, input=export)
assert crowded.returncode == 2 and b"6 too low; raise --max-open-files" in crowded.stderr, crowded
assert not os.path.exists("crowded")
assert run_with(["-", "crowded"], 0, input=export).returncode == 0
exports.check("crowded", expected)

write_inputs(5000)
assert not finishes(["export.csv", "out", "--max-open-files", "12"])
assert not finishes(["export.csv", "out"], inherited_count=4)
assert finishes(["export.csv", "out"], inherited_count=3)


def finishes_from_file(limit, inherited_count):
    return finishes(["export.csv", "out", "--max-open-files", str(limit)], inherited_count)


def finishes_from_named_pipe(limit, inherited_count):
    arguments = ["/dev/stdin", "out", "--register", "register.csv", "--max-open-files", str(limit)]
    with subprocess.Popen(["cat", "export.csv"], stdout=subprocess.PIPE) as writer:
        return finishes(arguments, inherited_count, stdin=writer.stdout)


def finishes_under_ulimit(limit, inherited_count):
    def lower():
        resource.setrlimit(resource.RLIMIT_NOFILE, (limit, limit))

    with open("export.csv") as file:
        return finishes(["-", "out"], inherited_count, stdin=file, preexec_fn=lower)


# However the limit is set and whatever is inherited, the least one that's accepted is enough.
write_inputs(100)  # Fewer sites are quicker, and take as many descriptors.
for attempt, inherited_count in [
    (finishes_from_file, 0),
    (finishes_from_file, 20),
    (finishes_from_named_pipe, 1),
    (finishes_under_ulimit, 2),
]:
    assert any(attempt(limit, inherited_count) for limit in range(10, 40)), attempt
