"""Kills the built program partway through its work."""
import os
import signal
import time


def when_file_appears(run, path):
    """The program is then partway through a batch, with files that no checkpoint has."""
    while not os.path.exists(path) and run.poll() is None:
        time.sleep(0.001)
    run.kill()
    assert run.wait() in (-signal.SIGKILL, 0)  # It may have finished first on a busy machine.
