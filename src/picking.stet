// Picks the records to delete by patterns for their names.
import bitset { BitSet }
import parallel
import ./graph { Graph }
import ./id_sets { set_of }
import ./names { Id, Names }
import ./patterns { fits }
import ./rules

pub data UnmatchedPattern { pattern: Text }

// Returns each record whose name fits a pattern, unless it's named or to keep, in the order in
// which the graph declares them.
pub fn pick(graph: Graph, patterns: [Text], named: [Id], to_keep: BitSet) -> List<Id> {
  claim fails == any pattern in patterns {
    every id: Id { not is_fit(graph.names, pattern, id) }
  }

  claim if succeeds {
    every id: Id {
      result.has(id)
        == (not named.has(id)
          and not to_keep.has(id)
          and any pattern in patterns { is_fit(graph.names, pattern, id) })
    }
  }

  if patterns.is_empty() { return [] }
  var records = set_of([], graph.record_count())
  for done, pattern in patterns {
    invariant every id: Id {
      records.has(id) == any earlier in patterns[..done] { is_fit(graph.names, earlier, id) }
    }

    found = fitting(graph.names, pattern)
    if found.is_empty() { fail UnmatchedPattern { pattern } }
    records.add_all(set_of(found, graph.record_count()))
  }

  records.remove_all(set_of(named, graph.record_count()))
  records.remove_all(to_keep)
  graph.in_order_of_declaration(records)
}

// Returns the pattern that a requested record is listed with. That's the first that fits it, unless
// it's named.
pub fn pattern_for(names: Names, patterns: [Text], named: BitSet, record: Id) -> Str? {
  require record < names.count()
  claim (result is not none)
    == (not named.has(record) and any pattern in patterns { is_fit(names, pattern, record) })
  claim if result is some(given) {
    any at, pattern in patterns {
      pattern == given
        and is_fit(names, pattern, record)
        and every earlier in patterns[..at] { not is_fit(names, earlier, record) }
    }
  }

  if named.has(record) { return none }
  name = names.bytes_of(record)
  try patterns.first_where(pattern => fits(pattern, name))
}

pub spec fn is_fit(names: Names, pattern: Str, record: Id) -> Bool {
  record < names.count() and rules.fits(pattern, names.bytes_of(record))
}

const names_per_chunk = 1 << 14

fn fitting(names: Names, pattern: Str) -> List<Id> {
  claim every id: Id { result.has(id) == is_fit(names, pattern, id) }

  count = names.count()
  chunks = parallel.filled_by(count.ceil_div(names_per_chunk), chunk => {
    fitting_among(
      chunk * names_per_chunk,
      min((chunk + 1) * names_per_chunk, count),
      names,
      pattern,
    )
  })

  prove every id: Id {
    if is_fit(names, pattern, id) { chunks[id / names_per_chunk].has(id) }
  }

  chunks.flatten()
}

fn fitting_among(from: Size, to: Size, names: Names, pattern: Str) -> List<Id> {
  require from <= to <= names.count()
  claim every id: Id {
    result.has(id) == (from <= id < to and is_fit(names, pattern, id))
  }

  var found = List<Id>()
  for next in from..to {
    if fits(pattern, names.bytes_of(Id(next))) { found.push(Id(next)) }
  }

  found
}
