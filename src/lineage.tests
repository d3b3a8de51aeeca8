import ./helpers { catalog }
import ./resolve { resolve_text }
import ./schema

// Each output's columns, and then what decides the rows, on t(a, k) and u(k, b).
fn traced(sql: Str) -> Text {
  schema = catalog("CREATE TABLE t (a INT, k INT); CREATE TABLE u (k INT, b INT)").schema
  plan = resolve_text(sql, schema.headings).plan
  lineage = trace(plan)[plan.root()]
  outputs = lineage.outputs.map(parts => parts.map(part => label(schema, part)).join("+"))
  rows = lineage.rows
    .filter(need => need.role != :source)
    .map(need => "{need.role.name} {label(schema, need.part)}")
  "{outputs.join(" ")}; {rows.join(", ")}"
}

fn label(catalog: schema.Schema, part: Part) -> Text {
  relation = catalog.get(part.relation)
  column = part.column else return relation.label()
  "{relation.label()}.{relation.columns[column].name}"
}

test traced {
  "SELECT x.a + 1 FROM t x WHERE k > 0"                          => "t.a; filter t.k"
  "SELECT b FROM t NATURAL JOIN u"                               => "u.b; join t.k, join u.k"
  "SELECT k FROM t FULL JOIN u USING (k)"                        => "t.k+u.k; join t.k, join u.k"
  "SELECT 1 FROM t GROUP BY k HAVING sum(a) > 0"                 => "; group t.k, filter t.a"
  "SELECT * FROM t UNION ALL SELECT * FROM u"                    => "t.a+u.k t.k+u.b; "
  "SELECT a FROM t EXCEPT SELECT b FROM u"                       => "t.a; distinct t.a, distinct u.b"
  "SELECT a FROM (SELECT * FROM t) s"                            => "t.a; "
  "SELECT a FROM (SELECT DISTINCT * FROM t) s"                   => "t.a; distinct t.a, distinct t.k"
  "SELECT a FROM t ORDER BY k LIMIT 1"                           => "t.a; order t.k"
  "SELECT (SELECT max(b) FROM u WHERE k = a) FROM t"             => "u+u.k+t.a+u.b; "
  "SELECT a FROM t WHERE EXISTS (SELECT b FROM u WHERE k = 1)"   => "t.a; filter u, filter u.k"
  "WITH w AS (SELECT b AS z FROM u WHERE k = 1) SELECT z FROM w" => "u.b; filter u.k"
}
