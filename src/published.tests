import ./helpers { place_of_refusal, refusal_of }

const start = """
  CREATE TABLE t (a INT, b INT, c INT, spare INT);
  CREATE TABLE u (k INT);
  INSERT INTO t VALUES (1, 2, 3, 4);
  CREATE VIEW base AS SELECT a, b, c FROM t;
  CREATE VIEW stg AS SELECT * FROM base;
  CREATE VIEW second AS SELECT b FROM stg WHERE c > 0;
  CREATE MATERIALIZED VIEW first AS SELECT a, c FROM stg;
  CREATE VIEW side AS SELECT a + 1 AS n FROM first;
  PUBLISH first; PUBLISH second; PUBLISH u;
  """

const protected = "what's published has to keep its name and its columns, and this would break "

fn verdict(sql: Str) -> Text { refusal_of(start + sql).replace(protected, "breaks ") }

test verdict {
  "DROP TABLE u"                     => "breaks table u"
  "ALTER TABLE u RENAME TO w"        => "breaks table u"
  "ALTER TABLE u RENAME k TO j"      => "breaks table u"
  "ALTER TABLE u DROP k"             => "breaks table u"
  "ALTER VIEW second RENAME b TO j"  => "breaks view second"
  "ALTER VIEW first DROP c"          => "breaks materialized view first"
  "DROP VIEW first"                  => "breaks materialized view first"
  "ALTER TABLE t DROP b"             => "breaks view second"
  "ALTER TABLE t DROP a CASCADE"     => "breaks materialized view first"
  "ALTER TABLE t DROP c"             => "breaks materialized view first, view second"
  "DROP TABLE t CASCADE"             => "breaks materialized view first, view second"
  "UNPUBLISH first; DROP VIEW base"  => "breaks view second"
  "DROP TABLE u; UNPUBLISH u"        => "breaks table u"
  "UNPUBLISH u; DROP TABLE u"        => "it's accepted"
  "ALTER TABLE u ADD j INT"          => "it's accepted"
  "ALTER TABLE t DROP spare"         => "it's accepted"
  "ALTER VIEW stg RENAME a TO z"     => "it's accepted"
  "ALTER VIEW stg RENAME TO staging" => "it's accepted"
  "DROP VIEW side; DELETE FROM t"    => "it's accepted"
  "PUBLISH typo"                     => "there's no table or view called typo"
}

test "a rename with CASCADE is refused if a published column would follow" {
  expect verdict("ALTER TABLE t RENAME b TO z CASCADE") == "breaks view second"
  expect verdict("PUBLISH t; PUBLISH stg; ALTER TABLE t RENAME c TO z CASCADE")
    == "breaks materialized view first, view stg, table t"
  expect verdict("UNPUBLISH first; ALTER TABLE t RENAME c TO z CASCADE") == "it's accepted"
  expect verdict("ALTER TABLE t RENAME b TO spare CASCADE") == "t already has a column called spare"
}

test "a published count is protected from the loss of a last column beneath it" {
  expect verdict("""
    CREATE VIEW one AS SELECT spare FROM t;
    CREATE VIEW n AS SELECT count(*) FROM one;
    PUBLISH n;
    ALTER TABLE t DROP spare {each("", "CASCADE")}
    """)
    == "breaks view n"
}

// The verdict on a run of replacements, which have semicolons between them.
fn replacing(views: Str) -> Text {
  verdict(views.split(';').map(view => "CREATE OR REPLACE VIEW {view}").join(";"))
}

test replacing {
  "first AS SELECT a FROM stg"                      => "breaks materialized view first"
  "first AS SELECT c, a FROM stg"                   => "breaks materialized view first"
  "first AS SELECT * FROM stg"                      => "breaks materialized view first"
  "second (z) AS SELECT b FROM stg"                 => "breaks view second"
  "second AS SELECT NULL AS b"                      => "breaks view second"
  "base AS SELECT a, 'x' AS b, c FROM t"            => "breaks view second"
  "second AS SELECT 1; first AS SELECT 1 a"         => "breaks materialized view first, view second"
  "second AS SELECT 1; second AS SELECT 1 b"        => "breaks view second"
  "second AS SELECT 1 b, 2; second AS SELECT 1 b"   => "breaks view second"
  "first AS SELECT 7 a, 8 c, 'new' z"               => "it's accepted"
  "base AS SELECT spare, c, b, a FROM t"            => "it's accepted"
  "stg AS SELECT a, c FROM t; second AS SELECT 1 b" => "it's accepted"
}

test "a run that has another fault gives that, and names just the published views that it breaks" {
  left_out = "a column that's left out is still needed"
  both = "materialized view first, view second"
  (views, fault, names) = each(
    ("base AS SELECT a, c FROM t", left_out, "view second"),
    ("base AS SELECT a, b FROM t", left_out, both),
    ("base AS SELECT 'x' AS b, c FROM t", left_out, both),
    ("first AS SELECT c FROM stg", left_out, "materialized view first"),
    ("first AS SELECT c FROM stg; second AS SELECT 1", left_out, both),
    ("base AS SELECT 'x' AS a, b, c FROM t", "side would break", "materialized view first"),
    ("base AS SELECT a, b, 'x' AS c FROM t", "second would break", both),
    ("first AS SELECT 1 c; side AS SELECT a FROM first", "there's no", "materialized view first"),
  )
  expect replacing(views).starts_with(fault)
  expect replacing(views).ends_with("\nAlso, breaks {names}")
}

test "what's built on a faulty statement isn't said to break" {
  expect replacing("base AS SELECT typo FROM t") == "there's no column called typo"
  expect replacing("base AS SELECT 1 a, 2 b, 3 c; stg AS SELECT * FROM side")
    == "stg would depend on itself"
}

test "a run that breaks a published view is refused at the replacement that's to blame" {
  blamed = "CREATE OR REPLACE VIEW {each("stg", "second")} AS SELECT a, 'x' AS b, c FROM base"
  sql = start + "CREATE OR REPLACE VIEW base AS SELECT 1 a, 2 b, 3 c; {blamed}"
  expect sql[place_of_refusal(sql)..] == blamed
}
