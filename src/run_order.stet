// Orders a run of CREATE statements, so that each name is defined after all that it reads.
import ./schema { Schema }

// Each name that a run defines, in the order that they're written, with the names that it reads.
pub type Reads = Map<Text, List<Text>>

// Lists the run's names, and the other views that are built on them, which may have to follow. A
// name comes as early as it can after those written above it. Any that are on or above a cycle are
// left out.
pub fn definition_order(schema: Schema, run: Reads) -> List<Text> {
  var followers = followers_of(schema, run)
  var unplaced = Set.of(run.keys() + followers.keys())
  var order = List<Text>(), waiting_for = Map<Text, List<Text>>()
  var next = run.keys().reversed()
  while next.pop() is some(name) {
    if reads_of(schema, run, name).first_where(input => unplaced.has(input)) is some(input) {
      waiting_for.get_or_insert(input, []).push(name)
      continue
    }

    var placed: List<Text> = [name]
    _ = unplaced.swap_remove(name)
    for follower, inputs in followers {
      if inputs.any(input => unplaced.has(input)) { continue }
      _ = unplaced.swap_remove(follower)
      placed.push(follower)
    }

    followers.retain((follower, _) => unplaced.has(follower))
    next.append(placed.flat_map(each => waiting_for.swap_remove(each) else []).reversed())
    order.append(placed)
  }

  order
}

// The names that this one reads at the run's end.
pub fn reads_of(schema: Schema, run: Reads, name: Str) -> List<Text> {
  if run.get(name) is some(inputs) { return inputs }
  heading = schema.headings.get(name) else return []
  schema.get(heading.id).reads.map(input => schema.get(input).definition.name)
}

// The views outside the run that are built on one in it, each after those that it reads.
fn followers_of(schema: Schema, run: Reads) -> Reads {
  var followers = Reads()
  if not run.any((name, _) => schema.headings.has(name)) { return followers }
  for _, relation in schema.relations {
    name = relation.definition.name
    inputs = reads_of(schema, run, name)
    if not run.has(name) and inputs.any(input => run.has(input) or followers.has(input)) {
      followers[name] = inputs
    }
  }

  followers
}
