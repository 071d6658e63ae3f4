// Takes a saved plan's records out of the graph file, and adds its links. Runs on the same graph
// take turns, and each replaces the whole file or none of it.
import bitset { BitSet }
import cores
import file_changes
import io
import system { Disk, OpenFile }
import tasks
import ./draft { Draft }
import ./graph { Graph, Link }
import ./graph_file
import ./input { Input, Stamp }
import ./pieces { Piece, Pieces, usual_piece_size }
import ./plan_file
import ./removal { Listing }
import ./saved_plan

pub fn apply(path: Path, plan: Input) {
  // The draft only replaces the file once it's been filled from a checked listing, and synced.
  claim before Draft.publish_if_still(draft, original) {
    last fill(filled, file, planned, listing) returned _
      and identical(filled, draft)
      and is_checked(file, plan, planned, listing)
      and file is :file(_, stamp)
      and stamp == original
      and fill.calls.size == 1
      and Draft.sync returned _
  }

  claim before Draft.sync(_) { fill called }

  // The other way saves just what a checked listing makes of the contents that it replaces.
  claim before file_changes.Snapshot.replace_if_unchanged(found, _, saved, _) {
    last rewritten(file, planned, listing, _) returned bytes
      and bytes == saved
      and is_checked(file, plan, planned, listing)
      and file is :memory(contents)
      and found.bytes == contents
  }

  // There's no third way to change it. The update that waits for a turn has no room for any bytes.
  claim before io.update(_, max_bytes, _, _) { max_bytes == 0 }
  claim never uses OpenFile.write_at except [
    fill,
    io.update,
    file_changes.Snapshot.replace_if_unchanged,
  ]
  claim never uses files except [
    files.read,
    io.sync,
    file_changes.Snapshot.replace_if_unchanged,
    io.update,
    Disk.open_to_change,
    Disk.draft_in_turn,
    OpenFile.write_at,
    Disk.sync_yielding,
    Draft.publish_if_still,
    Disk.unlink,
  ]

  // It only succeeds once it has replaced the file, or found that there's nothing to change.
  claim if succeeds {
    Disk.publish returned :done
      or file_changes.Snapshot.replace_if_unchanged returned _
      or (last rewritten(file, _, _, _) returned bytes
        and file is :memory(contents)
        and bytes == contents)
  }

  if Draft.begin(path) is some(draft) {
    original = prepare(draft, path, plan) catch e {
      draft.discard()
      if e is not io.Error(io.Error { reason: :changed, .. }) { fail e }
      return apply_in_memory(path, plan)
    }

    if original is some(stamp) and draft.publish_if_still(stamp) { return }
    draft.discard()
  }

  apply_in_memory(path, plan)
}

// The graph was read from this file, this is what the plan lists, and that passed the check.
spec fn is_checked(file: Input, plan: Input, graph: Graph, listing: Listing) -> Bool {
  any read_both(from, saved, _) returned both {
    identical(from, file)
      and identical(saved, plan)
      and identical(both.0, graph)
      and identical(both.1, listing)
      and any removal.check_up_to_date(checked, listed) returned _ {
        identical(checked, graph) and identical(listed, listing)
      }
  }
}

// This is the usual way, which never has much of the file in memory. It fills and syncs the draft,
// and returns what the file was like, or none if it leaves the job to the other way.
fn prepare(draft: Draft, path: Path, plan: Input) -> Stamp? {
  file = Input.open(path)
  :file(_, original) = file else return none
  (graph, listing) = read_both(file, plan, usual_piece_size)
  if listing.removed.is_empty() { return none }

  // The draft is written first, so that it goes to the disk while the plan is checked. If both of
  // those fail, it's the plan that gets the blame.
  unwritten = failure_of(() => fill(draft, file, graph, listing))
  (_, unsynced) =
    tasks.all(() => removal.check_up_to_date(graph, listing), () => failure_of(() => draft.sync()))

  if (unwritten else unsynced) is some(failure) { fail failure }
  original
}

fn fill(draft: Draft, file: Input, graph: Graph, listing: Listing) {
  claim before kept_of(pieces, _, from, without) {
    identical(pieces.file, file) and identical(from, graph) and identical(without, listing.removed)
  }

  // It writes the listing's links too.
  claim if succeeds {
    any Draft.write_at(written, _, bytes) returned _ {
      identical(written, draft) and is_ending(bytes, graph, listing)
    }
  }

  pieces = Pieces { file, piece_size: usual_piece_size }
  Written { size, last_byte } = cores.fold(
    pieces.runs(),
    :in_order,
    Written {},
    first => kept_of(pieces, first, graph, listing.removed),
    (edit written, take run) => for kept in run {
      draft.write_at(written.size, kept)
      written.size += kept.size
      if not kept.is_empty() { written.last_byte = kept.last() }
    },
  )

  draft.write_at(size, ending(graph, listing.added, last_byte))
}

data Written { size: Size = 0, last_byte: u8? = none }

// Returns what follows the lines that stay, given the last byte of those.
fn ending(graph: Graph, added: [Link], last_byte: u8?) -> List<u8> {
  if added.is_empty() { return [] }
  concat([
    if last_byte == '\n' { "" } else { "\n" },
    plan_file.format_links("", graph.names, added),
  ])
}

spec fn is_ending(bytes: [u8], graph: Graph, listing: Listing) -> Bool {
  last ending(from, added, _) returned made
    and identical(from, graph)
    and added == listing.added
    and made == bytes
}

fn read_both(file: Input, plan: Input, piece_size: Size) -> (Graph, Listing) {
  claim if succeeds {
    any graph_file.read(from, _, _) returned indexed {
      identical(from, file)
        and identical(indexed.graph, result.0)
        and any saved_plan.parse(saved, names, _) returned listing {
          identical(saved, plan) and identical(names, indexed) and identical(listing, result.1)
        }
    }
  }

  indexed = graph_file.read(file, piece_size)
  listing = saved_plan.parse(plan, indexed)
  (take indexed.graph, listing)
}

fn failure_of(step: fn() fails io.Error) -> io.Error? {
  step() catch e { return e }
  none
}

// This way follows a link, and starts again if the file is changed meanwhile.
fn apply_in_memory(path: Path, plan: Input) {
  loop {
    contents = input.read_whole(path)
    bytes = after_plan(:memory(copy contents), plan)
    if bytes == contents { return io.sync(path) }
    found = file_changes.Snapshot { bytes: contents }
    found.replace_if_unchanged(path, bytes) catch io.Error { reason: :changed, .. } { continue }
    return
  }
}

pub fn after_plan(file: Input, plan: Input, piece_size: Size = usual_piece_size) -> List<u8> {
  (graph, listing) = read_both(file, plan, piece_size)
  removal.check_up_to_date(graph, listing)
  rewritten(file, graph, listing, piece_size)
}

fn rewritten(file: Input, graph: Graph, listing: Listing, piece_size: Size) -> List<u8> {
  claim before kept_of(pieces, _, from, without) {
    identical(pieces.file, file) and identical(from, graph) and identical(without, listing.removed)
  }

  // It ends with the listing's links.
  claim if succeeds {
    last ending(_, _, _) returned bytes
      and is_ending(bytes, graph, listing)
      and result.ends_with(bytes)
  }

  pieces = Pieces { file, piece_size }
  var kept = List<u8>()
  kept.reserve(file.size())
  kept = cores.fold(
    pieces.runs(),
    :in_order,
    kept,
    first => kept_of(pieces, first, graph, listing.removed),
    (edit all, take run) => for bytes in run { all.extend(bytes) },
  )

  kept.extend(ending(graph, listing.added, kept.last()))
  kept
}

// Returns what stays of each piece of a run. They're the pieces that became the graph's parts.
fn kept_of(pieces: Pieces, first: Size, graph: Graph, removed: BitSet) -> List<List<u8>> {
  pieces.map_run(first, (number, piece) => {
    claim before Piece.keep_lines(_, flags) {
      last removal.lines_that_stay(part, without) returned chosen
        and chosen == flags
        and identical(graph.parts.get(number), part)
        and identical(without, removed)
    }

    // The flags are only used on the text that they were chosen for.
    claim before Piece.keep_lines(text, _) {
      if pieces.file is :file(..) { graph.checksums.get(number) == text.checksum() }
    }

    pieces.check_unchanged(piece, graph.checksums[number])
    piece.keep_lines(removal.lines_that_stay(graph.parts[number], removed))
  })
}
