"""Runs the built program, for the scripts beside this one."""
import os
import subprocess


def blackout(*arguments, check=False):
    """Returns the finished process. With `check`, it has to have exited with 0."""
    return subprocess.run([os.environ["PROGRAM"], *map(str, arguments)], check=check, capture_output=True, text=True)
