// Sets of records, as a flag for each id.
import ./names { Id }

pub spec fn is_set(flags: [Bool], id: Int) -> Bool { 0 <= id < flags.size and flags[id] }

// Returns a flag for each record, which is set for those in `ids`.
pub fn flags_for(ids: [Id], record_count: Size) -> List<Bool> {
  claim result.size == record_count
  claim every id in 0..record_count {
    result[id] == any named in ids { named == id }
  }

  var flags = List.filled(record_count, false)
  for id in ids { flags[id] = true }
  flags
}
