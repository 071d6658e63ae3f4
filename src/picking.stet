// Picks the records to delete by patterns for their names.
import bitset { BitSet }
import parallel
import ./flags { set_of }
import ./graph { Graph }
import ./names { Id, Names }
import ./patterns { fits }

pub data UnmatchedPattern { pattern: Text }

pub type Picks { patterns: List<Text> = [], pub readonly records: BitSet = BitSet.new() }

pub fn Picks.empty() -> Picks { Picks {} }

// Picks each record whose name fits a pattern, unless it's named already, to delete or to keep.
pub fn Picks.new(graph: Graph, patterns: [Text], named: [Id], kept: BitSet) -> Picks {
  if patterns.is_empty() { return Picks {} }
  var records = set_of([], graph.record_count())
  for pattern in patterns {
    found = fitting(graph.names, pattern)
    if found.is_empty() { fail UnmatchedPattern { pattern } }
    for id in found { records.add(id) }
  }

  records.remove_all(set_of(named, graph.record_count()))
  records.remove_all(kept)
  Picks { patterns, records }
}

// Returns the first pattern that fits the record, if it was picked.
pub fn Picks.pattern_for(self, names: Names, record: Id) -> Str? {
  if not @records.has(record) { return none }
  name = names.bytes_of(record)
  @patterns.first_where(pattern => fits(pattern, name)) else panic("a pattern picked it")
}

const names_per_chunk = 1 << 14

fn fitting(names: Names, pattern: Str) -> List<Id> {
  parallel
    .filled_by(names.count().ceil_div(names_per_chunk), chunk => {
      var found = List<Id>()
      for id in chunk * names_per_chunk..min((chunk + 1) * names_per_chunk, names.count()) {
        if fits(pattern, names.bytes_of(Id(id))) { found.push(Id(id)) }
      }

      found
    })
    .flatten()
}
