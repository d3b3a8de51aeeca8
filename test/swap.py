#!/usr/bin/env python3
"""Puts another catalog at a command's path in the middle of a long rebuild."""
import fcntl
import os
import pathlib
import signal
import subprocess
import tempfile
import time

PROGRAM = os.environ["PROGRAM"]
SLOW = "CREATE MATERIALIZED VIEW m AS SELECT count(*) FROM n p, n q WHERE p.x + q.x < 5"


def lineage(*arguments, script=""):
    return subprocess.run([PROGRAM, *arguments], input=script, capture_output=True, text=True, check=True).stdout


def files(folder):
    return {path.relative_to(folder): path.read_bytes() for path in pathlib.Path(folder).rglob("*") if path.is_file()}


def is_locked(folder):
    handle = os.open(folder, os.O_RDONLY)
    try:
        fcntl.flock(handle, fcntl.LOCK_SH | fcntl.LOCK_NB)
        return False
    except BlockingIOError:
        return True
    finally:
        os.close(handle)


# Each of these returns where the catalogs a and b are afterward.
def repoint_link():
    os.remove("link")
    os.symlink("b", "link")
    return "a", "b"


def restore_backup():
    os.rename("a", "a.old")
    os.rename("b", "a")
    return "a.old", "a"


for path, swap in [("link", repoint_link), ("a", restore_backup)]:
    os.chdir(tempfile.mkdtemp(dir="."))
    for name in "ab":
        lineage(name, "init")
    lineage("a", "apply", script="CREATE TABLE n (x INTEGER)")
    lineage("a", "load", "n", script="x\n" + "".join(f"{n}\n" for n in range(6000)))
    lineage("b", "apply", script="CREATE TABLE mine (y INTEGER); INSERT INTO mine VALUES (7)")
    os.symlink("a", "link")
    pathlib.Path("slow.sql").write_text(SLOW)
    other = files("b")

    with subprocess.Popen([PROGRAM, path, "apply", "slow.sql"], stdout=subprocess.DEVNULL) as child:
        while child.poll() is None and not is_locked("a"):
            time.sleep(0.001)
        time.sleep(0.3)
        child.send_signal(signal.SIGSTOP)
        a, b = swap()
        child.send_signal(signal.SIGCONT)

    assert files(b) == other, f"{swap.__name__}: the other catalog was changed"
    assert child.returncode == 0, f"{swap.__name__}: exit code {child.returncode}"
    assert lineage(a, "query", "--csv", "SELECT * FROM m") == "count\n15\n"
