// Finds all the records that are in reach of the roots, which are permanent or kept.
import bitset { BitSet }
import parallel
import ./graph { Graph, id_of }
import ./groups { Groups }
import ./names { Id }

// When many records are waiting, the cores share out a round of them, in chunks.
const chunk_size = 1 << 10
const max_round_size = 1 << 17

// A group is fetched in two steps, this many records apart.
const fetch_distance = 16

// Along a chain, each fetch has to wait for the last. So the records that are followed one at a
// time are left in `trail`, and the next marking tries those first, fetching ahead.
pub simd fn out_of_reach(
  graph: Graph,
  roots: BitSet,
  targets: Groups,
  goes: BitSet,
  edit trail: List<Id>,
) -> BitSet {
  var unreached = goes.complement(graph.record_count()), unfollowed = copy roots
  unfollowed.remove_all(goes)
  unreached.remove_all(roots)

  old_trail = trail.take()
  for at, record in old_trail {
    fetch_ahead(old_trail, at, targets)
    if not unfollowed.remove(record) { continue }
    trail.push(record)
    for end in targets.of(record) {
      if unreached.remove(id_of(end)) { unfollowed.add(id_of(end)) }
    }
  }

  var waiting = unfollowed.list().map(id => Id(id))
  while waiting.size > 0 {
    if waiting.size < 2 * chunk_size {
      record = waiting.pop() else panic("a record is waiting")
      trail.push(record)
      for end in targets.of(record) {
        if unreached.remove(id_of(end)) { waiting.push(id_of(end)) }
      }

      continue
    }

    round = waiting.split_off(max(waiting.size - max_round_size, 0))
    found = parallel.map(round.chunks(chunk_size).list(), records => {
      held_among(unreached, records, targets)
    })

    for records in found {
      for id in records {
        if unreached.remove(id) { waiting.push(id) }
      }
    }
  }

  unreached.add_all(goes)
  unreached
}

inline fn fetch_ahead(records: [Id], at: Size, targets: Groups) {
  if records.get(at + 2 * fetch_distance) is some(later) { targets.prefetch_start(later) }
  if records.get(at + fetch_distance) is some(later) { targets.prefetch_ends(later) }
}

// Returns those of the candidates that the records hold, perhaps more than once.
simd fn held_among(candidates: BitSet, records: [Id], targets: Groups) -> List<Id> {
  var found = List<Id>()
  for at, record in records {
    fetch_ahead(records, at, targets)
    found.extend(targets.of(record))
  }

  var count = 0
  for at in 0..found.size {
    id = id_of(found[at])
    found[count] = id
    count += Int(candidates.has(id))
  }

  found.truncate(count)
  found
}
