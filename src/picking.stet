// Picks the records to delete by patterns for their names.
import bitset { BitSet }
import parallel
import ./flags { set_of }
import ./graph { Graph }
import ./names { Id, Names }
import ./patterns { fits }
import ./rules

pub data UnmatchedPattern { pattern: Text }

pub type Picks { patterns: List<Text> = [], pub readonly records: BitSet = BitSet.new() }

pub fn Picks.empty() -> Picks { Picks {} }

// Picks each record whose name fits a pattern, unless it's named or to keep.
pub fn Picks.new(graph: Graph, patterns: [Text], named: [Id], to_keep: BitSet) -> Picks {
  claim fails == any pattern in patterns {
    every id: Id { not is_fit(graph.names, pattern, id) }
  }

  claim if succeeds {
    result.patterns == patterns and every id: Id {
      result.records.has(id)
        == (not named.has(id)
          and not to_keep.has(id)
          and any pattern in patterns { is_fit(graph.names, pattern, id) })
    }
  }

  if patterns.is_empty() { return Picks {} }
  var records = set_of([], graph.record_count())
  for done, pattern in patterns {
    invariant every id: Id {
      records.has(id) == any earlier in patterns[..done] { is_fit(graph.names, earlier, id) }
    }

    found = fitting(graph.names, pattern)
    if found.is_empty() { fail UnmatchedPattern { pattern } }
    records.add_all(set_of(found, graph.record_count()))
  }

  records.remove_all(set_of(named, graph.record_count()))
  records.remove_all(to_keep)
  Picks { patterns, records }
}

// Returns the first pattern that fits the record, if it was picked.
pub fn Picks.pattern_for(self, names: Names, record: Id) -> Str? {
  require record < names.count()
  claim (result is not none) == @records.has(record)
  claim if result is some(given) {
    any at, pattern in @patterns {
      pattern == given
        and is_fit(names, pattern, record)
        and every earlier in @patterns[..at] { not is_fit(names, earlier, record) }
    }
  }

  if not @records.has(record) { return none }
  name = names.bytes_of(record)
  @patterns.first_where(pattern => fits(pattern, name)) else panic("a pattern picked it")
}

pub spec fn is_fit(names: Names, pattern: Str, record: Id) -> Bool {
  record < names.count() and rules.fits(pattern, names.bytes_of(record))
}

const names_per_chunk = 1 << 14

fn fitting(names: Names, pattern: Str) -> List<Id> {
  claim every id: Id { result.has(id) == is_fit(names, pattern, id) }

  count = names.count()
  chunks = parallel.filled_by(count.ceil_div(names_per_chunk), chunk => {
    fitting_among(
      chunk * names_per_chunk,
      min((chunk + 1) * names_per_chunk, count),
      names,
      pattern,
    )
  })

  prove every id: Id {
    if is_fit(names, pattern, id) { chunks[id / names_per_chunk].has(id) }
  }

  chunks.flatten()
}

fn fitting_among(from: Size, to: Size, names: Names, pattern: Str) -> List<Id> {
  require from <= to <= names.count()
  claim every id: Id {
    result.has(id) == (from <= id < to and is_fit(names, pattern, id))
  }

  var found = List<Id>()
  for next in from..to {
    if fits(pattern, names.bytes_of(Id(next))) { found.push(Id(next)) }
  }

  found
}
