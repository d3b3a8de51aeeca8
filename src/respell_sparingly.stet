// A style spells out all that could collide, anywhere in a view. A cascade has to rewrite no more
// than is needed, so it takes back each of those edits that the view's plan can do without.
part of respell

// Where a style may do more than `plain` would.
type Site = join(source: Int) | name(start: Size) | alias(source: Int)

// Joins come first, since an ON can make a name need a qualifier, and that can need a new alias.
fn Rewriter.spelled_sites(self) -> List<Site> {
  var joins = List<Site>(), names = List<Site>(), aliases = List<Site>()
  for source, site in @outline.tables {
    if @style.spells_joins and site.implicit_join is not none { joins.push(:join(source)) }
    if @aliases[source] != site.known_as { aliases.push(:alias(source)) }
  }

  for reference in @outline.references {
    if reference.qualifier is none and @needs_qualifier(reference.name, reference.term) {
      names.push(:name(reference.name.span.start))
    }
  }

  for site in @outline.blocks {
    for key in site.keys {
      if key.is_name { names.push(:name(key.span.start)) }
    }
  }

  joins + names + aliases
}

// `text` is right as it is. `attempt` gives the text that spares some sites, if that's right too.
// Sites are tried in halves, so that one collision in a long view takes few attempts.
fn sparingly<E>(take text: Text, sites: [Site], attempt: fn(Set<Site>) -> Text? fails E) -> Text {
  var spared = Set<Site>(), groups: List<List<Site>> = [sites]
  while groups.pop() is some(group) {
    if attempt(Set.of(group).union(spared)) is some(plainer) {
      text = plainer
      spared.extend(group)
    } else if group.size > 1 {
      groups.push(group[group.size / 2..])
      groups.push(group[..group.size / 2])
    }
  }

  text
}
