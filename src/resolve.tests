import ./values { Column }

fn integers(names: Str) -> List<Column> {
  names.words().map(name => Column { name, kind: :integer })
}

fn sample() -> Headings {
  Map.of_pairs([
    ("t", Heading { id: 1, columns: integers("a k") }),
    ("u", Heading { id: 2, columns: integers("k b") }),
  ])
}

fn plan_of(sql: Str) -> Plan { resolve_text(sql, sample()).plan }

// The names of the query's columns, or why it's refused.
fn columns_or_refusal(sql: Str) -> Text {
  resolved = resolve_text(sql, sample()) catch Refusal(refusal) { return refusal.message }
  resolved.columns.map(column => column.name).join(" ")
}

test columns_or_refusal {
  "SELECT *, x.a AS c, abs(b), 1 FROM t x, u" => "a k k b c abs ?column?"
  "SELECT * FROM t NATURAL JOIN u"            => "k a b"
  "SELECT u.*, k FROM t JOIN u USING (k)"     => "k b k"
  "SELECT s.* FROM (SELECT a AS z FROM t) s"  => "z"
  "SELECT k FROM t, u"                        => "k could mean more than one column"
  "SELECT t.a FROM t AS x"                    => "no table here is called t"
  "SELECT t.b FROM t, u"                      => "t has no column called b"
  "SELECT 1 FROM t, t"                        => "two tables here are called t"
  "SELECT 1 FROM v"                           => "there's no table or view called v"
  "SELECT 1 FROM t, (SELECT a) s"             => "there's no column called a"
  "SELECT 1 FROM (SELECT * FROM t, u) s"      => "more than one column is called k"
  "SELECT a + 'x' FROM t"                     => "+ can't be applied to (integer, text)"
  "SELECT 1 FROM t WHERE a"                   => "a condition has to be boolean, not integer"
}

test "different spellings of one query have one plan" {
  expect plan_of("SELECT * FROM t NATURAL FULL JOIN u")
    == plan_of("SELECT coalesce(x.k, u.k), a AS z, b FROM t x FULL JOIN u ON x.k = u.k")
  expect plan_of("SELECT t.k FROM t, u") != plan_of("SELECT u.k FROM t, u")
}

test "the outline says where each name is, and what it means" {
  sql = "SELECT (x.a) AS z, u.* FROM t x JOIN u USING (k) ORDER BY z, 2"
  outline = resolve_text(sql, sample()).outline
  expect outline.tables.map(table => "{table.known_as} {table.shared.join("")}") == ["x ", "u k"]
  expect outline.references.map(reference => (reference.name.span.start, reference.term))
    == [(10, Term.slot(Slot { source: 0, column: 0 }))]
  expect outline.blocks[0].items.map(item => (item.first, item.fields.size)) == [(0, 1), (1, 2)]
  expect outline.blocks[0].keys.map(key => (key.position, key.is_name)) == [(0, true), (1, false)]
}
