// Sets of records, as a bit for each id.
import bitset { BitSet }
import ./names { Id }

// The set has room for every record from the start, so testing it takes no hard branch.
pub fn set_of(ids: [Id], record_count: Size) -> BitSet {
  claim every id: Int {
    result.has(id) == any listed in ids { listed == id }
  }

  var set = BitSet.new()
  set.add(record_count)
  set.remove(record_count)
  for id in ids { set.add(id) }
  set
}
