// Joins the claims on tracing, linking and following, from a view's plan to the list that's shown.
part of impact

// Whether `upper` needs `lower`, directly or through at most this many views between them.
pub spec fn needs_through(schema: Schema, upper: Part, lower: Part, layers: Int) -> Bool {
  decreases max(layers, 0)

  needs(schema, upper, lower)
    or (layers > 0 and any middle: Part {
      needs(schema, upper, middle) and needs_through(schema, middle, lower, layers - 1)
    })
}

pub proof fn every_dependent_is_listed(schema: Schema, asked: [Part], layers: Int) {
  claim if links(schema) returns all and dependents(all, asked) returns found {
    every upper: Part, lower: Part {
      if asked.has(lower) and needs_through(schema, upper, lower, layers) {
        any link in found { link.reader == upper }
      }
    }
  }

  if layers > 0 { every_dependent_is_listed(schema, asked, layers - 1) }
}

// That's each source of what was asked about, and of anything else that's listed.
pub proof fn every_source_is_listed(schema: Schema, asked: [Part], layers: Int) {
  claim if links(schema) returns all and sources(all, asked) returns found {
    every upper: Part, lower: Part {
      if needs_through(schema, upper, lower, layers)
          and (asked.has(upper) or any link in found { link.input == upper }) {
        any link in found { link.input == lower }
      }
    }
  }

  if layers > 0 { every_source_is_listed(schema, asked, layers - 1) }
}
