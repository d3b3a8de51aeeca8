#!/usr/bin/env python3
"""Runs each command on 600 layered views over 100,000 rows, and kills a change partway."""
import os
import shutil
import subprocess
import time

PROGRAM = os.environ["PROGRAM"]
ROWS = int(os.environ.get("ROWS", "100000"))
CHAINS = int(os.environ.get("CHAINS", "20"))
DEPTH = 30


def lineage(*arguments, script="", exit_code=0):
    started = time.monotonic()
    done = subprocess.run([PROGRAM, *arguments], input=script, capture_output=True, text=True)
    assert done.returncode == exit_code, f"{arguments}: {done.returncode} {done.stderr[:500]}"
    print(f"{time.monotonic() - started:6.2f} s  {' '.join(arguments)[:60]} {script[:60]!r}")
    return done.stdout


def total(folder, chain):
    sql = f"SELECT sum(amount) FROM v{chain}_{DEPTH - 1}"
    return int(lineage(folder, "query", "--csv", sql).split()[1])


def state(folder):
    return lineage(folder, "show"), total(folder, 0), total(folder, CHAINS - 1)


views = []
for chain in range(CHAINS):
    views.append(f"""CREATE VIEW v{chain}_0 AS SELECT customer, sum(amount) AS amount, max(note) AS note
        FROM orders JOIN customers USING (customer) WHERE region = {chain} GROUP BY customer;""")
    for layer in range(1, DEPTH):
        below = f"v{chain}_{layer - 1}"
        query = [
            f"SELECT * FROM {below}",
            f"SELECT v.* FROM {below} v WHERE EXISTS (SELECT * FROM customers WHERE customer = v.customer)",
            f"SELECT * FROM {below} WHERE customer < 99 UNION ALL SELECT * FROM {below} WHERE customer >= 99",
        ][layer % 3]
        kind = "MATERIALIZED VIEW" if layer % 5 == 4 else "VIEW"
        views.append(f"CREATE {kind} v{chain}_{layer} AS {query};")

lineage("db", "init")
lineage("db", "apply", script="\n".join(reversed(views)) + """
    CREATE TABLE orders (id INTEGER, customer INTEGER, amount INTEGER, note TEXT);
    CREATE TABLE customers (customer INTEGER, region INTEGER);""")
lineage("db", "load", "customers",
        script="customer,region\n" + "".join(f"{n},{n % CHAINS}\n" for n in range(5000)))
lineage("db", "load", "orders",
        script="id,customer,amount,note\n" + "".join(f"{n},{n % 5000},{n % 7},n{n}\n" for n in range(ROWS)))
expected = sum(n % 7 for n in range(ROWS) if n % 5000 % CHAINS == 0)
assert total("db", 0) == expected

assert len(lineage("db", "dependents", "orders.amount").splitlines()) == 1 + CHAINS * DEPTH
assert "values come from: orders.amount\n" in lineage("db", "sources", f"v0_{DEPTH - 1}.amount")
assert lineage("db", "unused") == "orders.id\n"
lineage("db", "apply", script="ALTER TABLE customers DROP region", exit_code=1)
assert "rebuild" not in lineage("db", "apply", script="ALTER TABLE orders RENAME customer TO region")
assert total("db", 0) == expected

# A new name goes up through every layer and comes back, and only the lowest views are rewritten.
before = state("db")
for names in ("amount TO cents", "cents TO amount"):
    printed = lineage("db", "apply", script="".join(
        f"ALTER VIEW v{chain}_0 RENAME {names} CASCADE;" for chain in range(CHAINS)))
    assert printed.count("\n  rename ") == CHAINS * (DEPTH - 1)
    assert printed.count("\n  rewrite ") == CHAINS and "rebuild" not in printed
assert state("db") == before

with open("change.sql", "w") as file:
    file.write("ALTER TABLE orders DROP note CASCADE; UPDATE orders SET amount = amount * 2")
assert lineage("db", "plan", "change.sql").count("\nrebuild ") == CHAINS * DEPTH // 5
old = state("db")
shutil.copytree("db", "whole")
lineage("whole", "apply", "change.sql")
new = state("whole")
assert new[1] == 2 * expected

# Kills the change once it has written a few of its files, and then nearly all of them.
for written in (2, CHAINS * DEPTH // 5):
    folder = f"killed{written}"
    shutil.copytree("db", folder)
    files = len(os.listdir(f"{folder}/rows"))
    with subprocess.Popen([PROGRAM, folder, "apply", "change.sql"], stdout=subprocess.DEVNULL) as child:
        while child.poll() is None and len(os.listdir(f"{folder}/rows")) < files + written:
            time.sleep(0.0002)
        child.kill()
    found = state(folder)
    assert found in (old, new)
    if found == old:
        lineage(folder, "apply", "change.sql")
        assert state(folder) == new and len(os.listdir(f"{folder}/rows")) == files

# Keys that are behind a guard, or on a subquery's second table, are looked up too.
lineage("refs", "init")
lineage("refs", "apply", script="CREATE TABLE o (id INTEGER, kind TEXT, ref TEXT, c INTEGER)")
lineage("refs", "load", "o", script="id,kind,ref,c\n" + "".join(
    f"{n},note,n/a,{n // 4}\n" if n % 2 else f"{n},num,{n},{n // 4}\n" for n in range(ROWS)))
joined = "FROM o l JOIN o m ON l.id = m.id WHERE m.c = o.id"
for rest, one_in in [("JOIN o t ON o.kind = 'num' AND CAST(o.ref AS INT) = t.id", 2),
                     (f"WHERE EXISTS (SELECT 1 {joined})", 4), (f"WHERE id IN (SELECT l.c {joined})", 4),
                     (f"WHERE id = (SELECT max(l.c) {joined})", 4)]:
    printed = lineage("refs", "query", "--csv", f"SELECT count(*) FROM o {rest}")
    assert printed == f"count\n{len(range(0, ROWS, one_in))}\n"

# A join to one chosen row doesn't try every pair either.
for rest in ["o JOIN o t ON t.id = 2 WHERE", "o t JOIN o ON t.id = 2 WHERE", "o, o t WHERE t.id = 2 AND"]:
    assert lineage("refs", "query", "--csv", f"SELECT count(*) FROM {rest} o.c > t.c") == f"count\n{ROWS - 4}\n"

# Publishing and pruning 800 wide views, in layers that are read for a column or just for their rows.
WIDTH = int(os.environ.get("WIDTH", "40"))
columns = [f"c{n}" for n in range(WIDTH)]
script = f"CREATE TABLE w0 ({', '.join(name + ' INT' for name in columns)});"
for n in range(1, 801):
    items = ["*", ", ".join(columns), ", ".join(["0 AS c0"] + columns[1:])][n % 3]
    script += f"CREATE {'MATERIALIZED ' * (n % 100 == 0)}VIEW w{n} AS SELECT {items} FROM w{n - 1};"
lineage("wide", "init")
lineage("wide", "apply", script=script + """INSERT INTO w0 (c1) VALUES (3), (4);
    CREATE VIEW total AS SELECT sum(c1) AS n FROM w400; CREATE VIEW tally AS SELECT count(*) AS n FROM w800""")
assert lineage("wide", "plan", script="ALTER TABLE w0 RENAME c1 TO z CASCADE").count("\n  rename ") == 800
lineage("wide", "apply", script="".join(f"PUBLISH w{n};" for n in range(801)))
assert lineage("wide", "dead") == "view tally\nview total\n"
assert len(lineage("wide", "dependents", "w0.c1", "--published").splitlines()) == 801
lineage("wide", "apply", script="ALTER TABLE w0 RENAME c1 TO z CASCADE", exit_code=1)
lineage("wide", "apply", script="ALTER TABLE w0 DROP c1 CASCADE", exit_code=1)
lineage("wide", "apply", script="CREATE OR REPLACE VIEW w1 AS SELECT c1 FROM w0", exit_code=1)
lineage("again", "init")
lineage("again", "apply", script=lineage("wide", "show"))
lineage("wide", "apply", script="".join(f"UNPUBLISH w{n};" for n in range(801)) + "PUBLISH total; PUBLISH tally")
assert len(lineage("wide", "dead").splitlines()) == 801 * (WIDTH - 1)
assert lineage("wide", "plan", script="PRUNE VIEWS").count("\n  drop ") == 800 * (WIDTH - 1)
assert lineage("wide", "apply", script="PRUNE ALL").count("\n  drop ") == 801 * (WIDTH - 1)
assert lineage("wide", "dead") == ""
assert lineage("wide", "query", "--csv", "SELECT * FROM total, tally") == "n,n\n7,2\n"
