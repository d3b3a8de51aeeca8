#!/usr/bin/env python3
"""Compares the built program with SQLite, which shares none of its code, on random views.

Then it renames columns, and has SQLite run the rewritten definitions, so that a mistake in the
program's own name resolution can't hide a rewrite that's wrong.
"""
import csv
import os
import random
import sqlite3
import subprocess
import sys

if sqlite3.sqlite_version_info < (3, 39):
    with open(os.environ["SKIP_FILE"], "w") as skip:
        skip.write("this SQLite has no FULL JOIN")
    sys.exit(0)


def lineage(folder, *arguments, script=""):
    command = [os.environ["PROGRAM"], folder, *arguments]
    done = subprocess.run(command, input=script, capture_output=True, text=True)
    assert done.returncode == 0, f"{arguments} {script}: {done.stderr}"
    return done.stdout


def our_rows(folder, view):
    lines = lineage(folder, "query", "--csv", f"SELECT * FROM {view}").splitlines()[1:]
    return sorted(row or [""] for row in csv.reader(lines))


def their_rows(db, sql):
    return sorted(["" if cell is None else str(cell) for cell in row] for row in db.execute(sql))


def column(scopes):
    """Leaves out the qualifier wherever standard SQL would find the same column without it."""
    depth = random.randrange(len(scopes))
    alias, names = random.choice(scopes[depth])
    name = random.choice(names)
    owners = [other for scope in scopes[depth:] for other, own in scope if name in own]
    return name if owners == [alias] else f"{alias}.{name}"


def value(scopes):
    a, b = column(scopes), column(scopes)
    return random.choice([a, a, a, f"{a} + {b}", f"coalesce({a}, {b}, 7)", f"{a} % nullif({b}, 0)",
                          f"CASE WHEN {a} < {b} THEN -{a} ELSE {b} END"])


def condition(relations, scopes):
    a, b = column(scopes), column(scopes)
    kind = random.randrange(6 if len(scopes) < 3 else 3)
    if kind < 3:
        return random.choice([f"{a} = {b}", f"{a} = {b} AND {column(scopes)} < 3", f"{a} <> {b}",
                              f"({a} IS NULL OR {b} BETWEEN 1 AND 2)", f"{a} NOT IN (0, {b})"])
    table, alias = random.choice(list(relations)), f"s{len(scopes)}"
    inner = scopes + [[(alias, relations[table])]]
    own = f"{alias}.{random.choice(relations[table])}"
    rest = f"FROM {table} {alias} WHERE {condition(relations, inner)}"
    negation = random.choice(["", "NOT "])
    return [f"{negation}EXISTS (SELECT * {rest})", f"{a} {negation}IN (SELECT {own} {rest})",
            f"{a} <= (SELECT max({own}) {rest})"][kind - 3]


def select(relations, outputs):
    scope, joins = [], ""
    for alias in "xyz"[:random.randint(1, 3)]:
        table = random.choice(list(relations))
        scope.append((alias, relations[table]))
        if not joins:
            joins = f"{table} {alias}"
            continue
        kind = random.choice(["JOIN", "JOIN", "LEFT JOIN", "RIGHT JOIN", "FULL JOIN"])
        sides = [f"{name}.{random.choice(own)}" for name, own in (random.choice(scope[:-1]), scope[-1])]
        joins += f" {kind} {table} {alias} ON {sides[0]} {random.choice('===<')} {sides[1]}"
    scopes = [scope]
    where = f" WHERE {condition(relations, scopes)}" if random.random() < 0.7 else ""
    items, group = [value(scopes) for _ in outputs], ""
    if random.random() < 0.3:
        function = random.choice(["sum(", "min(", "max(", "count(", "count(DISTINCT "])
        items[1] = f"{function}{items[1]})"
        group = " GROUP BY 1" + random.choice(["", " HAVING count(*) > 1"])
    listed = ", ".join(f"{item} AS {name}" for item, name in zip(items, outputs))
    return f"SELECT {random.choice(['', '', 'DISTINCT '])}{listed} FROM {joins}{where}{group}"


def compare(seed):
    random.seed(seed)
    folder, relations = f"db{seed}", {"t": ["a", "b", "c"], "u": ["c", "d"]}
    tables, views, inserts = dict(relations), {}, ""
    for table, names in tables.items():
        for _ in range(5):
            cells = ", ".join(random.choice(["0", "1", "2", "3", "NULL"]) for _ in names)
            inserts += f"INSERT INTO {table} VALUES ({cells});"
    script = "".join(f"CREATE TABLE {table} ({', '.join(name + ' INTEGER' for name in names)});"
                     for table, names in tables.items()) + inserts
    db = sqlite3.connect(":memory:")
    db.executescript(script)
    for number in range(6):
        view, outputs = f"v{number}", [f"p{number}", f"q{number}"]
        sql = select(relations, outputs)
        if random.random() < 0.3:
            operation = random.choice(["UNION", "UNION ALL", "INTERSECT", "EXCEPT"])
            sql += f" {operation} {select(relations, outputs)}"
        sql += " ORDER BY 1 DESC NULLS LAST, 2 NULLS FIRST LIMIT 8" + random.choice(["", " OFFSET 1"])
        db.execute(f"CREATE VIEW {view} AS {sql}")
        script += f"CREATE {random.choice(['', 'MATERIALIZED '])}VIEW s{number} AS {sql};"
        script += f"CREATE VIEW {view} AS SELECT * FROM s{number};"  # This one can follow a CASCADE.
        relations[view], views[view] = outputs, their_rows(db, sql)

    lineage(folder, "init")
    lineage(folder, "apply", script=script)
    for view, expected in views.items():
        assert our_rows(folder, view) == expected, f"seed {seed}: {view} differs in {script}"

    for renames in ["ALTER TABLE t RENAME a TO d; ALTER TABLE u RENAME c TO b; ALTER TABLE t RENAME TO x",
                    "".join(f"ALTER VIEW s{n} RENAME p{n} TO d CASCADE;" for n in range(6))]:
        lineage(folder, "apply", script=renames)
        rewritten = lineage(folder, "show").replace("MATERIALIZED ", "")
        db = sqlite3.connect(":memory:")
        db.executescript(rewritten + inserts.replace("INTO t ", "INTO x "))
        for view, expected in views.items():
            assert their_rows(db, f"SELECT * FROM {view}") == expected, f"seed {seed}: {view} in {rewritten}"


for seed in range(int(os.environ.get("ROUNDS", "100"))):
    compare(seed)
