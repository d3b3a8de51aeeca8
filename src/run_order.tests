import ./helpers { catalog }

// Orders a run such as "a:b,c b:", where a reads b and c. The catalog has t, v on t, and w on v.
fn ordered(run: Str) -> Text {
  database = catalog("""
    CREATE TABLE t (a INT); CREATE VIEW v AS SELECT a FROM t; CREATE VIEW w AS SELECT a FROM v
    """)
  var reads = Reads()
  for entry in run.words() {
    (name, inputs) = entry.cut(':')
    reads[name] = (inputs else "").split(',').map(input => copy input)
  }

  definition_order(database.schema, reads).join(" ")
}

test ordered {
  "b:t a:w"           => "b a"
  "a:c b:c d:a c: e:" => "c a d b e"
  "a:w b:t v:n n:t"   => "b n v w a"
  "v:w w:t"           => "w v"
  "a:t v:w b:v c:c"   => "a"
}
