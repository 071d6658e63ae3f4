// Reads which records a saved plan removes and keeps, the owning and sharing links that it cuts,
// and its new links. The rest of it is for people.
import cores
import ./graph { Link }
import ./graph_file { IndexedGraph }
import ./id_sets { set_of }
import ./input { Input }
import ./listings { Listing, NamedLine }
import ./name_index { Batch, Word, batch_size, no_id }
import ./names { Id }
import ./pieces { Piece, Pieces, usual_piece_size }
import ./plan_lines { Cause, PlanLine }
import ./staleness { Stale }

pub type BadPlan = was_refused | unfinished | malformed(line_number: Int)

pub BadPlan is Shown {
  fn text(self) -> Text {
    match self {
      :was_refused => "this plan was refused"
      :unfinished => "this isn't a whole plan, since it doesn't end with a total"
      :malformed(line_number) => "line {line_number}: this isn't a line of a plan"
    }
  }
}

pub fn is_utf8(plan: Input) -> Bool {
  pieces = Pieces { file: plan, piece_size: usual_piece_size }
  runs = cores.map(pieces.runs(), first => {
    pieces.map_run(first, (_, piece) => piece.lines().utf8() is not none)
  })

  not runs.flatten().has(false)
}

// The plan has to be UTF-8. It's blamed for its first mistake.
pub fn parse(plan: Input, indexed: IndexedGraph, piece_size: Size = usual_piece_size) -> Listing {
  pieces = Pieces { file: plan, piece_size }
  reader = cores.fold(
    pieces.runs(),
    :in_order,
    Reader { listing: Listing { removed: set_of([], indexed.graph.record_count()) } },
    first => pieces.map_run(first, (_, piece) => read_piece(piece, indexed)),
    (edit so_far, take run) => for excerpt in run { so_far.add(excerpt) },
  )

  if not reader.has_total { fail BadPlan.unfinished }
  take reader.listing
}

// Puts the lines of a plan together, in order.
type Reader { listing: Listing, line_number: Size = 0, has_total: Bool = false }

fn Reader.add(edit self, excerpt: Excerpt) {
  for line in excerpt.lines {
    @line_number += 1
    if @has_total and line is not :blank { fail BadPlan.malformed(@line_number) }
    match line {
      :remove(id, cause) => @add_removal(excerpt.known(id), cause)
      :keep(id) => _ = @listing.kept.add(excerpt.known(id))

      // A link whose record has gone since has gone too, so it isn't missed.
      :unlink(source, kind, target) => if source != no_id and target != no_id {
        @listing.unlinked.push(Link(source, kind, target))
      }
      :link(home, kept) =>
        @listing.added.push(Link(excerpt.known(home), :shares, excerpt.known(kept)))
      :total => @has_total = true
      :refusal => fail BadPlan.was_refused
      :malformed => fail BadPlan.malformed(@line_number)
      :blank | :other_unlink => {}
    }
  }
}

inline fn Reader.add_removal(edit self, record: Id, cause: Cause) {
  @listing.removed.add(record)
  match cause {
    :named(says_permanent) => @listing.named_lines.push(NamedLine { record, says_permanent })
    :picked => @listing.picked.push(record)
    :other => {}
  }
}

// The lines of one piece, with `no_id` for each name that isn't in the graph.
type Excerpt {
  lines: List<PlanLine<Id>>,
  first_missing: Text?,  // of those names, apart from any on `unlink` lines
}

// The lines are gone through in order, so the first that fails here has the first missing name.
inline fn Excerpt.known(self, id: Id) -> Id {
  if id == no_id {
    fail Stale.missing(@first_missing else panic("it was noted"))
  }

  id
}

fn read_piece(piece: Piece, indexed: IndexedGraph) -> Excerpt {
  written = plan_lines.parse(piece)
  ids = look_up(plan_lines.names_in(written), piece.text, indexed)
  var next = 0, first_missing: Word? = none
  lines = written.map(line => plan_lines.map_names(line, name => {
    id = ids[next]
    next += 1
    if id == no_id and line is not :unlink(..) { first_missing = first_missing else name }
    id
  }))

  Excerpt { lines, first_missing: first_missing?.in_text(piece.text).utf8_lossy() }
}

// Names are looked up many at a time, so that they all wait for memory at once.
fn look_up(words: [Word], text: [u8], indexed: IndexedGraph) -> List<Id> {
  var batch = Batch.new(), ids = List<Id>()
  for run in words.chunks(batch_size) {
    for at, word in run { batch.put(at, text, word, indexed.index) }
    _ = batch.find_all(indexed.index, indexed.graph.names, text, run.size)
    ids.extend(batch.ids[..run.size])
  }

  ids
}
