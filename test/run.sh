#!/bin/sh
# Tries the built program, $PROGRAM, on real files. It runs in an empty folder.
set -eu

"$PROGRAM" db init
echo "CREATE TABLE t (a INTEGER); INSERT INTO t VALUES (1), (2);
CREATE MATERIALIZED VIEW v AS SELECT sum(a) FROM t" > script.sql
"$PROGRAM" db apply script.sql > out
printf 'sum\n3\n' > expected
"$PROGRAM" db query --csv 'SELECT * FROM v' | diff expected -
