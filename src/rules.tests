// Tries the rules in NOTES.md on random catalogs. Each test judges by the rows that views give,
// and not by how a view was traced or rewritten.
import system { FakeDisk }
import ./database { Database }
import ./evaluate { Inputs, evaluate }
import ./following { followers }
import ./helpers { new_home, run_leniently, saved_in }
import ./impact { dependents, links, rows_of }
import ./lineage { Part }
import ./parse_query { parse }
import ./plan { Id }
import ./questions
import ./refusal { Refusal }
import ./resolve { resolve_text }
import ./schema { Form, Relation, Schema }
import ./script
import ./statements { parse_script }
import ./tangles { Tangler, alter, column_names, table_names }
import ./values { Column, Rows, Type, Value }

// What a table or a view shows: each column's name, and its values in order, or none if asking for
// them fails.
type Picture = List<(Text, List<Value>?)>

fn rows_unless_failed(database: Database, sql: Str) -> Rows? {
  plan = resolve_text(sql, database.schema.headings).plan  // A test's query has to resolve.
  database.run(plan) catch Refusal(_) { return none }
}

fn picture(database: Database, relation: Relation) -> Picture {
  whole = rows_unless_failed(database, "SELECT * FROM {relation.label()}")
  List.filled_by(relation.columns.size, at => {
    name = relation.columns[at].name
    if whole is some(rows) { return (name, rows.map(row => row[at])) }
    alone = rows_unless_failed(database, "SELECT {name} FROM {relation.label()}")
    (name, alone.map(rows => rows.map(row => row[0])))
  })
}

fn pictures(database: Database) -> Map<Id, Picture> {
  var all = Map<Id, Picture>()
  for id, relation in database.schema.relations { all[id] = picture(database, relation) }
  all
}

test "the random views show values of every type, and some of their columns fail" {
  var kinds = Set<Type>(), has_partial_failure = false
  for seed in 0..40 {
    var tangler = Tangler(u64(seed))
    for shown in pictures(tangler.catalog()).values()[2..] {
      for (_, cells) in shown { kinds.extend((cells else []).map(cell => cell.kind())) }
      if 0 < shown.count(((_, cells)) => cells is none) < shown.size { has_partial_failure = true }
    }
  }

  expect kinds == Set.of(Type.all) and has_partial_failure
}

test "the names that a view is seen to read are those that it resolves to" (seed: u64) {
  var tangler = Tangler(seed)
  schema = tangler.catalog().schema
  for _, view in schema.relations {
    sql = view.sql() else continue
    expect Set.of(parse(sql, :lenient).reads().map(name => name.text))
      == Set.of(view.reads.map(id => schema.get(id).definition.name))
  }
}

test "leaving out the values that nothing reads changes no answer" (seed: u64) {
  var tangler = Tangler(seed)
  database = tangler.catalog()
  var in_full = Inputs()
  for id, relation in database.schema.relations {
    whole = rows_unless_failed(database, "SELECT * FROM {relation.label()}")
    plan = relation.plan else {
      in_full[id] = Frozen.of(whole else panic("a table can be read"))
      continue
    }

    if not relation.reads.all(input => in_full.has(input)) { continue }
    rows = evaluate(plan, in_full) catch Refusal(_) { continue }
    expect whole == rows
    for at, column in relation.columns {
      alone: Rows = rows.map(row => [row[at]])
      expect rows_unless_failed(database, "SELECT {column.name} FROM {relation.label()}") == alone
    }

    in_full[id] = Frozen.of(rows)
  }
}

test "a rename leaves every view's rows exactly unchanged" (seed: u64) {
  var tangler = Tangler(seed)
  var database = tangler.catalog()
  var expected = pictures(database)
  for _ in 0..8 {
    relation = tangler.relation(database)
    if tangler.one_in(4) {
      name = tangler.pick(table_names)
      if database.schema.headings.has(name) { continue }
      _ = script.run(edit database, "{alter(relation)} RENAME TO {name}")
    } else {
      name = tangler.pick(column_names)
      if relation.columns.any(column => column.name == name) { continue }
      at = tangler.rng.below(relation.columns.size)
      _ = script.run(
        edit database,
        "{alter(relation)} RENAME {relation.columns[at].name} TO {name}",
      )
      edit shown = expected.get(relation.id()) else panic("it was there before")
      shown[at].0 = name
    }

    expect pictures(database) == expected
  }
}

// The lines of a report that list outputs, or that name the views which are rewritten.
fn reported(steps: [Text], verbs: [Text]) -> List<Text> {
  steps.filter_map(step => {
    verb = try verbs.first_where(each => step.starts_with("  {each} "))
    copy step.trim_prefix("  {verb} ")
  })
}

test "CASCADE renames just what follows, reports just that, and keeps every row" (seed: u64) {
  var tangler = Tangler(seed)
  var database = tangler.catalog()
  var expected = pictures(database)
  for _ in 0..12 {
    was = copy database.schema
    relation = tangler.relation(database)
    name = tangler.pick(column_names)
    if relation.columns.any(each => each.name == name) { continue }
    column = tangler.pick(relation.columns.map(each => each.name))
    sql = "{alter(relation)} RENAME {column} TO {name}"
    var other = copy database
    plain = script.run(edit other, sql)
    steps = script.run(edit database, "{sql} CASCADE")

    views = followers(was, relation.label(), column, name)
    expect reported(steps, ["rename"]).map(line => copy line.cut(' ').0)
      == views.map(view => "{view}.{column}")
    expect steps[0] == plain[0] and reported(steps, ["rename", "keep"]) == reported(plain, ["keep"])

    edited =
      was.relations.values().filter(view => view.sql() != database.schema.get(view.id()).sql())
    expect reported(steps, ["rewrite"]) == edited.map(view => view.label())

    for label in views + [relation.label()] {
      edit shown = expected.get(was.named(label).id()) else panic("it was there before")
      shown[was.named(label).position(column)].0 = copy name
    }

    expect pictures(database) == expected
  }
}

test "CASCADE to an unused name only swaps names, where no join merges them" (seed: u64) {
  var tangler = Tangler(seed)
  database = tangler.catalog()
  for table in database.schema.relations.values()[..2] {
    for column in table.columns.map(each => each.name) {
      var renamed = copy database
      _ = script.run(edit renamed, "{alter(table)} RENAME {column} TO zz CASCADE")
      for id, view in database.schema.relations {
        was = view.sql() else continue
        if was.contains("NATURAL") or was.contains("USING ({column})") { continue }
        now = renamed.schema.get(id).sql() else panic("it's still a view")
        expect now.replace("zz", column).replace(" AS {column}", "")
          == was.replace(" AS {column}", "")
        expect now.count(" AS ") <= was.count(" AS ") and not now.contains(" AS zz")
      }
    }
  }
}

test "whatever changes with a column's values is listed as depending on it" (seed: u64) {
  var tangler = Tangler(seed)
  database = tangler.catalog()
  before = pictures(database)
  for id in [1, 2] {
    table = database.schema.get(id)
    for column, changed in table.columns {
      listed =
        dependents(links(database.schema), [Part { relation: id, column }]).map(link => link.reader)
      for view, now in pictures(tangler.scrambled(copy database, table, changed)) {
        if view == id or listed.has(rows_of(view)) { continue }
        was = before.get(view) else panic("it was there before")
        for at, shown in now {
          if shown.1 is some(after) and was[at].1 is some(earlier) {
            expect after.size == earlier.size
          }

          expect shown == was[at] or listed.has(Part { relation: view, column: at })
        }
      }
    }
  }
}

// The columns that `sources` prints after a heading.
fn listed_after(printed: Str, heading: Str) -> List<Text> {
  line = printed.lines().first_where(line => line.starts_with(heading)) else panic("it's printed")
  line.trim_prefix(heading).split(',').map(name => copy name.trim())
}

test "sources names each column that changes an output, and agrees with dependents" (seed: u64) {
  var tangler = Tangler(seed)
  database = tangler.catalog()
  schema = database.schema
  views = schema.relations.values()[2..]
  before = views.map(view => picture(database, view))
  for table in schema.relations.values()[..2] {
    for column in table.columns {
      input = "{table.label()}.{column.name}"
      above = questions.dependents(schema, input)
      changed = tangler.scrambled(copy database, table, column)
      for number, view in views {
        for at, (name, now) in picture(changed, view) {
          printed = questions.sources(schema, "{view.label()}.{name}")
          supplies = listed_after(printed, "values come from:").has(input)
          decides = listed_after(printed, "rows are decided by:").has(input)
          was = before[number][at].1
          expect now == was or supplies or decides
          expect now is none or was is none or now?.size == was?.size or decides
          expect supplies == above.contains("\n{view.label()}.{name} ")
          expect decides == above.contains("\nrows of {view.label()} ")
        }
      }
    }
  }
}

test "unused lists just the columns whose removal takes nothing from another view" (seed: u64) {
  var tangler = Tangler(seed)
  database = tangler.catalog()
  before = pictures(database)
  for id, relation in database.schema.relations {
    if relation.columns.size == 1 { continue }
    var harmless = ""
    for column in relation.columns {
      var cascaded = copy database
      _ = script.run(edit cascaded, "{alter(relation)} DROP {column.name} CASCADE")
      after = pictures(cascaded)
      if before.all((each, was) => each == id or after.get(each) == was) {
        harmless += "{relation.label()}.{column.name}\n"
      }
    }

    expect questions.unused(database.schema, relation.label()) == harmless
  }
}

test "no value in an unused column changes a view, or makes it fail" (seed: u64) {
  var tangler = Tangler(seed)
  var database = tangler.catalog()

  // Few columns are unused under five views, so this takes the views away one at a time.
  for view in database.schema.relations.values()[2..].reversed() {
    before = pictures(database).values()
    unused = questions.unused(database.schema, none)
    expect unused == ["t", "u"].map(name => questions.unused(database.schema, name)).join("")
    for table in database.schema.relations.values()[..2] {
      for column in table.columns {
        if not unused.contains("{table.label()}.{column.name}\n") { continue }
        expect pictures(tangler.scrambled(copy database, table, column)).values()[2..]
          == before[2..]
      }
    }

    _ = script.run(edit database, "DROP VIEW {view.label()}")
  }
}

test "what a removal leaves is as it was, and without CASCADE that's all the rest" (seed: u64) {
  var tangler = Tangler(seed)
  database = tangler.catalog()
  before = pictures(database)
  for id, relation in database.schema.relations {
    var statements: List<Text> = ["DROP {relation.kind()} {relation.label()}"]
    if relation.columns.size > 1 {
      statements.append(relation.columns.map(column => "{alter(relation)} DROP {column.name}"))
    }

    for statement in statements {
      var cascaded = copy database, restricted = copy database
      _ = script.run(edit cascaded, "{statement} CASCADE")
      after = pictures(cascaded)
      for each, now in after {
        was = before.get(each) else panic("it was there before")
        expect now == was.filter(((name, _)) => now.any(((kept, _)) => kept == name))
      }

      is_accepted = (script.run(edit restricted, statement).size > 0) catch Refusal(_) { false }
      expect is_accepted == before.all((each, was) => each == id or after.get(each) == was)
    }
  }
}

test "taking out a WITH changes no rows, wherever it stands and whatever follows it" (seed: u64) {
  var tangler = Tangler(seed)
  query = tangler.cluttered(3)
  for view in [
    query,
    "SELECT * FROM ({query}) s",
    "WITH w AS ({query}) SELECT * FROM w",
    "SELECT a, EXISTS ({query}) AS b FROM t",
    "SELECT a, ({query}) AS b FROM t",
    "SELECT a, a IN ({query}) AS b FROM t",
    "SELECT a FROM t WHERE a NOT IN ({query})",
    "SELECT a FROM t WHERE a NOT IN (({query}))",
  ] {
    var database = helpers.catalog("""
      CREATE TABLE t (a INT); INSERT INTO t VALUES (1), (2), (3);
      CREATE TABLE old (x INT, y INT)
      """)

    // In an expression, not every query can begin with a parenthesis.
    run_leniently(edit database, "CREATE VIEW v AS {view}") catch Refusal(_) {
      expect query.starts_with("(")
      continue
    }

    was = copy database.schema.named("v")
    before = picture(database, was)
    removal = tangler.pick(["DROP TABLE old", "ALTER TABLE old DROP x", "PUBLISH v; PRUNE ALL"])
    _ = script.run(edit database, removal)
    now = database.schema.named("v")
    expect picture(database, now) == before
    expect can_be_applied(now) or not can_be_applied(was)
  }
}

test "a new column changes no other view, wherever it's put" (seed: u64) {
  var tangler = Tangler(seed)
  var database = tangler.catalog()
  for _ in 0..4 {
    before = pictures(database)
    relation = tangler.relation(database)
    name = tangler.pick(column_names)
    if relation.columns.any(column => column.name == name) { continue }
    var items =
      relation.columns.map(column => column.name) + ["{tangler.cell(tangler.kind())} AS {name}"]
    tangler.rng.shuffle(edit items)
    statement = if relation.sql() is some(sql) {
      "CREATE OR REPLACE VIEW {relation.label()} AS SELECT {items.join(", ")} FROM ({sql}) s"
    } else {
      "{alter(relation)} ADD {name} {tangler.kind().name}"
    }

    run_leniently(edit database, statement)
    for id, now in pictures(database) { expect id == relation.id() or before.get(id) == now }
  }
}

// Whether a script could define the view, as `show` prints it.
fn can_be_applied(view: Relation) -> Bool {
  sql = view.sql() else return true
  _ = parse_script("CREATE VIEW v AS {sql}", :strict) catch Refusal(_) { return false }
  true
}

test "no change turns a view that a script could define into one that's refused" (seed: u64) {
  var tangler = Tangler(seed)
  database = tangler.catalog()
  for _, relation in database.schema.relations {
    for column in relation.columns {
      for change in [
        "DROP {column.name} CASCADE",
        "RENAME {column.name} TO {tangler.pick(["max", "a"])}",
      ] {
        var changed = copy database
        _ = script.run(edit changed, "{alter(relation)} {change}") catch Refusal(_) { continue }
        for id, view in changed.schema.relations {
          expect can_be_applied(view) or not can_be_applied(database.schema.get(id))
        }
      }
    }
  }
}

test "a stored result is always what its query gives" (seed: u64)
    with Fs, Disk, FileInfo, FileControl = FakeDisk.new() {
  var tangler = Tangler(seed)
  home = new_home()
  var database = tangler.catalog()
  var never_saved = copy database  // It has no stored results, so it computes every view afresh.
  for _ in 0..5 {
    database = saved_in(home, database)
    expect pictures(database) == pictures(never_saved)
    for _, relation in database.schema.relations {
      sql = relation.sql() else continue
      expect rows_unless_failed(database, "SELECT * FROM {relation.label()}")
        == rows_unless_failed(database, sql)
    }

    for _ in 0..4 {
      statement = tangler.statement(database)
      var changed = copy database
      run_leniently(edit changed, statement) catch Refusal(_) { continue }
      can_rebuild = (changed.draft().next_id > 0) catch Refusal(_) { false }
      expect can_rebuild == changed.schema.relations.all((_, view) => {
        not (view.definition.form is :view(sql, true) and rows_unless_failed(changed, sql) is none)
      })

      if not can_rebuild { continue }
      database = changed
      run_leniently(edit never_saved, statement)
    }
  }
}

// Each definition after the statements, and what it shows, or none if they're refused.
fn views_after(take database: Database, statements: [Text]) -> Map<Text, (Form, Picture)>? {
  run_leniently(edit database, statements.join(";")) catch Refusal(_) { return none }
  expect Schema(database.schema.definitions()) == database.schema
  Map.of(database.schema.relations.values(), relation => {
    (relation.definition.name, (relation.definition.form, picture(database, relation)))
  })
}

test "in any order, a run is refused every time or gives the same views" (seed: u64)
    with Fs, Disk, FileInfo, FileControl = FakeDisk.new() {
  var tangler = Tangler(seed)
  never_saved = tangler.catalog()
  home = new_home()
  saved = saved_in(home, never_saved)

  run = tangler.run(copy never_saved)
  var statements = run.values()
  expected = views_after(copy never_saved, statements)
  expect views_after(copy saved, statements.reversed()) == expected
  tangler.rng.shuffle(edit statements)
  expect views_after(copy saved, statements) == expected

  views = expected else return
  for _, was in saved.schema.relations {
    if run.has(was.definition.name) { continue }
    (_, shown) = views.get(was.definition.name) else panic("a run drops nothing")
    expect shown.map(((name, _)) => name) == was.columns.map(column => column.name)
  }
}

// Why the statements are refused, or none if they aren't.
fn objection(take database: Database, sql: Str) -> Text? {
  run_leniently(edit database, sql) catch Refusal(problem) { return problem.message }
  none
}

test "publishing refuses just the changes that would break it, and names each view" (seed: u64) {
  var tangler = Tangler(seed)
  open = tangler.catalog()
  guarded = tangler.with_published(copy open)
  for _ in 0..8 {
    sql = if tangler.one_in(3) {
      tangler.run(copy open).values().join(";")
    } else {
      tangler.statement(open)
    }

    var changed = copy open
    run_leniently(edit changed, sql) catch Refusal(_) {
      expect objection(copy guarded, sql) is not none
      continue
    }

    broken = guarded.schema.relations.values().filter(was => {
      now = changed.schema.relations.get(was.id()) else return was.definition.is_published
      is_same =
        now.label() == was.label() and now.columns.first_items(was.columns.size) == was.columns
      was.definition.is_published and not is_same
    })

    if broken.is_empty() {
      expect objection(copy guarded, sql) is none
      continue
    }

    names = broken.sorted_by(was => was.label()).map(was => "{was.kind()} {was.label()}").join(", ")

    // A DROP is judged as if it had CASCADE, but a rename without it is another change.
    for written in [sql, if sql.contains("RENAME") { sql } else { sql.replace(" CASCADE", "") }] {
      message = objection(copy guarded, written) else "it's accepted"
      expect message.contains("published") and message.ends_with("would break {names}")
    }
  }
}

// What's gone between two schemas, as `dead` would list it.
fn removed(was: Schema, now: Schema) -> List<Text> {
  was.relations.values().sorted_by(relation => relation.label()).flat_map(before => {
    after =
      now.relations.get(before.id()) else return List.filled(1, "{before.kind()} {before.label()}")
    before.columns
      .filter(column => not after.columns.has(column))
      .map(column => "column {before.label()}.{column.name}")
  })
}

test "PRUNE takes just what's dead, and what it leaves is as it was" (seed: u64)
    with Fs, Disk, FileInfo, FileControl = FakeDisk.new() {
  var tangler = Tangler(seed)
  never_saved = tangler.with_published(tangler.catalog())
  home = new_home()
  saved = saved_in(home, never_saved)
  before = pictures(never_saved)
  listed = questions.what_is_dead(saved.schema).lines().map(line => copy line)
  of_tables = listed.filter(line => ["table ", " t.", " u."].any(sign => line.contains(sign)))
  for extent in ["ALL", "VIEWS"] {
    spared = if extent == "ALL" { List<Text>() } else { copy of_tables }
    var pruned = copy saved, afresh = copy never_saved
    _ = script.run(edit pruned, "PRUNE {extent}")
    _ = script.run(edit afresh, "PRUNE {extent}")
    expect removed(saved.schema, pruned.schema) == listed.filter(line => not spared.has(line))
    expect questions.what_is_dead(pruned.schema).lines().map(line => copy line) == spared

    after = pictures(afresh)
    expect pictures(pruned) == after
    rewritten = pruned.draft().fresh
    for id, now in after {
      was = before.get(id) else panic("it was there before")
      expect now == was.filter(((name, _)) => now.any(((kept, _)) => kept == name))
      expect rewritten.has(id) == (saved.schema.get(id).definition.holds_rows() and now != was)
    }

    for id, relation in saved.schema.relations {
      if relation.definition.is_published { expect after.get(id) == before.get(id) }
    }
  }
}

test "after PRUNE ALL, nothing more can go without breaking what's published" (seed: u64) {
  var tangler = Tangler(seed)
  var database = tangler.with_published(tangler.catalog())
  _ = script.run(edit database, "PRUNE ALL")
  for _, relation in database.schema.relations {
    for column in relation.columns {
      message = objection(copy database, "{alter(relation)} DROP {column.name} CASCADE")
      expect (message else "it's accepted").contains("published")
    }
  }
}
