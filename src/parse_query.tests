import ./refusal { Refusal }
import ./syntax { Body }
import ./tokens { Span }

fn parsed(sql: Str) -> Query { parse(sql, :lenient) }

fn shape(body: Body) -> Text {
  match body.form {
    :select(select) => "select{select.items.size}"
    :nested(query) => "({shape(query.body)})"
    :combine(first, others) => {
      rest = others.map(((operation, arm)) => " {operation.name} {shape(arm)}").join("")
      "[{shape(first.value)}{rest}]"
    }
  }
}

fn written(sql: Str, span: Span) -> Text { sql[span.start..span.end] }

test "INTERSECT binds more tightly than UNION" {
  query = parsed("SELECT 1 UNION ALL SELECT 1, 2 INTERSECT (SELECT *) EXCEPT SELECT t.*")
  expect shape(query.body) == "[select1 union_all [select2 intersect (select1)] difference select1]"
}

test "each part of a query knows where it was written" {
  sql = "WITH w AS (SELECT 1) SELECT (a) x , t.* FROM t NATURAL LEFT OUTER JOIN u AS v, w LIMIT 3;"
  query = parsed(sql)
  expect query.common.map(clause => written(sql, clause.span)) == "WITH w AS (SELECT 1)"
  expect query.limit == 3
  :select(select) = query.body.form else panic("it's a select")
  expect select.items.map(item => written(sql, item.entry.span)) == ["(a) x", "t.*"]
  expect select.joins.map(join => "{join.kind.name} {written(sql, join.table_span)}")
    == ["inner t", "left u AS v", "inner w"]
}

test "NULL sorts as the largest value unless the query says otherwise" {
  query = parsed("SELECT 1 ORDER BY a, b DESC, c ASC NULLS FIRST, d DESC NULLS LAST")
  expect query.order.map(key => key.direction.nulls_first) == [false, true, true, false]
}

test "a query reads the tables in each of its clauses, unless a WITH hides them" {
  query = parsed("""
    WITH a AS (SELECT * FROM a, b), b AS (SELECT * FROM a)
    SELECT max((SELECT 1 FROM f)) FROM a JOIN (SELECT 1 FROM b, c) s ON EXISTS (SELECT 1 FROM d)
    WHERE 1 IN (SELECT 1 FROM e) GROUP BY (SELECT 1 FROM g) HAVING NOT (SELECT TRUE FROM h)
    UNION (SELECT 1 FROM i) ORDER BY (SELECT 1 FROM j)
    """)
  expect query.reads().map(name => name.text).join("") == "abcdefghij"
}

test "incomplete queries are refused" {
  sql = each("SELECT", "SELECT 1 FROM t JOIN u", "SELECT 1 FROM (SELECT 1)", "SELECT 1; 2", "")
  expect parsed(sql) fails Refusal { .. }
}
