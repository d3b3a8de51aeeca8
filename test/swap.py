#!/usr/bin/env python3
"""Puts another catalog at a command's path in the middle of a long rebuild."""
import os
import pathlib
import shutil
import signal
import subprocess
import sys
import tempfile
import time

PROGRAM = os.environ["PROGRAM"]
SLOW = "CREATE MATERIALIZED VIEW m AS SELECT count(*) FROM n p, n q WHERE p.x + q.x < 5"

if not os.path.exists("/proc/self/stat"):
    pathlib.Path(os.environ["SKIP_FILE"]).write_text("there's no /proc to say how far a command has got")
    sys.exit(0)


def lineage(*arguments, script=""):
    return subprocess.run([PROGRAM, *arguments], input=script, capture_output=True, text=True, check=True).stdout


def files(folder):
    return {path.relative_to(folder): path.read_bytes() for path in pathlib.Path(folder).rglob("*") if path.is_file()}


def cpu_seconds(child):
    fields = pathlib.Path(f"/proc/{child.pid}/stat").read_text().rpartition(")")[2].split()
    return int(fields[11]) / os.sysconf("SC_CLK_TCK")


# Each of these returns where the catalogs a and b are afterward.
def repoint_link():
    os.remove("link")
    os.symlink("b", "link")
    return "a", "b"


def restore_backup():
    os.rename("a", "a.old")
    os.rename("b", "a")
    return "a.old", "a"


def restore_files():
    os.mkdir("a.old")
    for name in ["rows", "catalog"]:
        os.rename(f"a/{name}", f"a.old/{name}")
        os.rename(f"b/{name}", f"a/{name}")
    return "a.old", "a"


def copy_over():
    shutil.copytree("a", "a.old")
    shutil.rmtree("a/rows")
    shutil.copytree("b", "a", dirs_exist_ok=True)
    return "a.old", "a"


for path, swap, exit_code in [("link", repoint_link, 0), ("a", restore_backup, 0),
                              ("a", restore_files, 3), ("a", copy_over, 3)]:
    os.chdir(tempfile.mkdtemp(dir="."))
    for name in "ab":
        lineage(name, "init")
    lineage("a", "apply", script="CREATE TABLE n (x INTEGER)")
    lineage("a", "load", "n", script="x\n" + "".join(f"{n}\n" for n in range(6000)))
    lineage("b", "apply", script="CREATE TABLE mine (y INTEGER); INSERT INTO mine VALUES (7)")
    os.symlink("a", "link")
    pathlib.Path("slow.sql").write_text(SLOW)
    own, other = files("a"), files("b")

    with subprocess.Popen([PROGRAM, path, "apply", "slow.sql"], stdout=subprocess.DEVNULL) as child:
        while child.poll() is None and cpu_seconds(child) < 0.1:  # By then it's in the rebuild.
            time.sleep(0.001)
        child.send_signal(signal.SIGSTOP)
        a, b = swap()
        child.send_signal(signal.SIGCONT)

    assert files(b) == other, f"{swap.__name__}: the other catalog was changed"
    assert child.returncode == exit_code, f"{swap.__name__}: exit code {child.returncode}"
    if exit_code == 0:
        assert lineage(a, "query", "--csv", "SELECT * FROM m") == "count\n15\n"
    else:
        assert files(a) == own
