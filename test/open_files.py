#!/usr/bin/env python3
"""Splits a large export with no open file to spare. The runtime takes more once a run is long."""
import os
import shutil
import subprocess

with open("export.csv", "w") as file:
    file.write("ring,site,note\n")
    file.writelines("R%d,S%d,%060d\n" % (ring, ring % 5000, 0) for ring in range(3_000_000))


def finishes(arguments, inherited_count=0, **options):
    """Fails unless the run either finishes, or turns its limit down before it makes the folder."""
    inherited = [os.open(os.devnull, os.O_RDONLY) for _ in range(inherited_count)]
    command = [os.environ["PROGRAM"]] + arguments
    run = subprocess.run(command, pass_fds=inherited, capture_output=True, **options)
    for descriptor in inherited:
        os.close(descriptor)
    if run.returncode == 2:
        assert b"--max-open-files" in run.stderr and not os.path.exists("out"), run
        return False
    assert run.returncode == 0 and run.stdout.startswith(b"3,000,000 records filed, 0 rejected\n"), run
    shutil.rmtree("out")
    return True


assert not finishes(["export.csv", "out", "--max-open-files", "12"])
assert not finishes(["export.csv", "out"], inherited_count=4)
assert finishes(["export.csv", "out"], inherited_count=3)
