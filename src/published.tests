import ./helpers { answer, catalog, refusal_of }

const start = """
  CREATE TABLE t (a INT, b INT, c INT, spare INT);
  CREATE TABLE u (k INT);
  INSERT INTO t VALUES (1, 2, 3, 4);
  CREATE VIEW base AS SELECT a, b, c FROM t;
  CREATE VIEW stg AS SELECT * FROM base;
  CREATE VIEW second AS SELECT b FROM stg WHERE c > 0;
  CREATE MATERIALIZED VIEW first AS SELECT a, c FROM stg;
  CREATE VIEW side AS SELECT a + 1 AS n FROM first;
  PUBLISH first; PUBLISH second; PUBLISH u;
  """

const protected = "what's published has to keep its name and its columns, and this would break "

fn outcome(sql: Str) -> Text { refusal_of(start + sql).replace(protected, "breaks ") }

test outcome {
  "DROP TABLE u"                     => "breaks table u"
  "ALTER TABLE u RENAME TO w"        => "breaks table u"
  "ALTER TABLE u RENAME k TO j"      => "breaks table u"
  "ALTER TABLE u DROP k"             => "breaks table u"
  "ALTER VIEW second RENAME b TO j"  => "breaks view second"
  "ALTER VIEW first DROP c"          => "breaks materialized view first"
  "DROP VIEW first"                  => "breaks materialized view first"
  "ALTER TABLE t DROP b"             => "breaks view second"
  "ALTER TABLE t DROP a CASCADE"     => "breaks materialized view first"
  "ALTER TABLE t DROP c"             => "breaks materialized view first, view second"
  "DROP TABLE t CASCADE"             => "breaks materialized view first, view second"
  "UNPUBLISH first; DROP VIEW base"  => "breaks view second"
  "DROP TABLE u; UNPUBLISH u"        => "breaks table u"
  "UNPUBLISH u; DROP TABLE u"        => "it's accepted"
  "ALTER TABLE u ADD j INT"          => "it's accepted"
  "ALTER TABLE t DROP spare"         => "it's accepted"
  "ALTER VIEW stg RENAME a TO z"     => "it's accepted"
  "ALTER VIEW stg RENAME TO staging" => "it's accepted"
  "DROP VIEW side; DELETE FROM t"    => "it's accepted"
  "PUBLISH typo"                     => "there's no table or view called typo"
}

test "a published count is protected from the loss of a last column beneath it" {
  expect outcome("""
    CREATE VIEW one AS SELECT spare FROM t;
    CREATE VIEW n AS SELECT count(*) FROM one;
    PUBLISH n;
    ALTER TABLE t DROP spare {each("", "CASCADE")}
    """)
    == "breaks view n"
}
