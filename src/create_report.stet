// Writes the report of a run that has succeeded.
part of create

type Reporter {
  run: read Run,
  was: read Schema,
  now: read Schema,
  new_links: List<Link>,
  reported: Replacements,              // Those that the report has got to.
  shown: Map<Id, Definition> = Map(),  // Each reader's text, as the report has left it.
}

fn run_report(run: Run, was: Schema, now: Schema, outcomes: Map<Text, Outcome>) -> List<Text> {
  has_replaced = outcomes.any((_, outcome) => outcome == :replaced)
  new_links = if has_replaced { links_in_old_order(was, now) } else { List<Link>() }
  var reporter = Reporter { run, was, now, new_links, reported: Replacements(was) }
  var lines = List<Text>()
  for name, outcome in outcomes {
    relation = now.named(name)
    match outcome {
      :created => lines.push(creation_line(relation))
      :kept => lines.push("keep {relation.kind()} {relation.label()} as it is")
      :replaced => lines.append(reporter.replacement_lines(relation))
    }
  }

  lines
}

fn creation_line(relation: Relation) -> Text { "create {relation.kind()} {relation.label()}" }

// The links at the run's end, with the views in the order that they had, as far as that still has
// each after those that it reads.
fn links_in_old_order(was: Schema, now: Schema) -> List<Link> {
  ids = Set.of(was.relations.keys() + now.relations.keys()).keys()
  edges = ids.flat_map(id => now.get(id).reads.map(input => (id, input)))
  :sorted(order) = graph.dependency_order(ids, edges) else panic("a schema has no cycle")
  by_view = links(now).group_by(link => link.reader.relation)
  order.flat_map(id => copy by_view.get(id) else [])
}

fn Reporter.replacement_lines(edit self, view: Relation) -> List<Text> {
  before = @was.get(view.id())
  var lines: List<Text> = ["replace {before.kind()} {before.label()}"]
  if view.is_stored_view() != before.is_stored_view() {
    verb = if view.is_stored_view() { "start" } else { "stop" }
    lines.push("  {verb} storing {view.label()}")
  }

  affected = dependents(@new_links, whole(@now, view.id())).filter(link => @existed(link.reader))
  lines.append(effect_lines(@now, affected, _ => "may change"))
  lines.append(rewrite_lines(before.definition, view.definition))
  @reported.add(before, view.columns)
  lines + @reader_rewrites(view.id())
}

// Whether this part of the new schema was there before the run. Columns are matched by name.
fn Reporter.existed(self, part: Part) -> Bool {
  before = @was.relations.get(part.relation) else return false
  position = part.column else return true
  before.columns.any(column => column.name == @now.get(part.relation).columns[position].name)
}

// How a view's readers outside the run are rewritten. One that reads several replacements gets to
// its last text in steps.
fn Reporter.reader_rewrites(edit self, view: Id) -> List<Text> {
  var lines = List<Text>()
  for id, reader in @was.relations {
    if not reader.reads.has(view) or @run.has(reader.definition.name) { continue }
    if @now.get(id).definition == reader.definition { continue }

    // Only the last step has to be possible.
    next = @reported.followed_by(@was, reader) catch _ { continue }
    lines.append(rewrite_lines(@shown.get(id) else reader.definition, next))
    @shown[id] = next
  }

  lines
}
