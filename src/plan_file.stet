// A plan's text format. It has the losses, the kept records, the links that survivors lose, the new
// links, and then a verdict:
//
//     remove show (requested)
//     remove vault (requested, permanent)
//     remove show-map (matches show-*)
//     remove label (owned by show)
//     remove photo (shared by show, and out of reach)
//     keep note (protected by register)
//     unlink hall shares show
//     link hall shares note
//     total: remove 5 of 8 records, and cut 1 link from those that stay
//
// A refused plan ends with a `refused:` line for each obstacle, in place of the links and total.
import bitset { BitSet }
import parallel
import ./graph { Graph, Link }
import ./keeping { Keep }
import ./names { Names }
import ./picking { pattern_for }
import ./plan { Obstacle, Plan }
import ./request { Request }
import ./tracing { Loss }

// The cores format a round of chunks while the last round is being written.
const lines_per_chunk = 1 << 10
const lines_per_round = 1 << 15

pub fn write(graph: Graph, request: Request, plan: Plan, add: nonblocking fn([u8])) {
  named = BitSet.of(request.named.map(id => Size(id)))
  write_lines(plan.losses, add, losses => loss_lines(graph, request.patterns, named, losses))
  write_lines(plan.keeps, add, keeps => keep_lines(graph, keeps))
  if plan.is_refused() {
    write_lines(plan.obstacles, add, obstacles => obstacle_lines(graph, obstacles))
    return
  }

  write_lines(plan.cut, add, links => format_links("unlink ", graph.names, links))
  write_lines(plan.added, add, links => format_links("link ", graph.names, links))
  removed = plan.losses.size.with_commas()
  records = graph.record_count().with_noun("record", "records")
  links = plan.cut.size.with_noun("link", "links")
  add("total: remove {removed} of {records}, and cut {links} from those that stay\n")
}

fn write_lines<T: Plain>(items: [T], add: nonblocking fn([u8]), format: pure fn([T]) -> List<u8>) {
  var ready = List<List<u8>>()
  for round in items.chunks(lines_per_round) {
    chunks = round.chunks(lines_per_chunk).list()
    if ready.is_empty() {
      ready = parallel.map(chunks, chunk => format(chunk))
      continue
    }

    (_, next) = parallel.both_complete(
      () => for text in ready { add(text) },
      () => parallel.map(chunks, chunk => format(chunk)),
    )

    ready = next
  }

  for text in ready { add(text) }
}

// This is room for a typical line.
const line_room = 96

simd fn loss_lines(graph: Graph, patterns: [Text], named: BitSet, losses: [Loss]) -> List<u8> {
  names = graph.names
  records = losses.map(loss => names.fetch(loss.record))
  causes = losses.map(loss => match loss.reason {
    :requested => names.fetch(loss.record)
    :owned_by(cause) | :shared_by(cause) => names.fetch(cause)
  })

  var text = List<u8>()
  text.reserve(losses.size * line_room)
  for at, loss in losses {
    text.extend("remove ")
    records[at].add_to(edit text)
    match loss.reason {
      :requested => if pattern_for(names, patterns, named, loss.record) is some(pattern) {
        text.extend(" (matches ")
        text.extend(pattern)
        text.extend(")\n")
      } else if graph.permanent.has(loss.record) {
        text.extend(" (requested, permanent)\n")
      } else {
        text.extend(" (requested)\n")
      }
      :owned_by(_) => {
        text.extend(" (owned by ")
        causes[at].add_to(edit text)
        text.extend(")\n")
      }
      :shared_by(_) => {
        text.extend(" (shared by ")
        causes[at].add_to(edit text)
        text.extend(", and out of reach)\n")
      }
    }
  }

  text
}

fn keep_lines(graph: Graph, keeps: [Keep]) -> List<u8> {
  var text = ""
  for keep in keeps {
    reason = if keep.protector is some(id) { "protected by {graph.name(id)}" } else { "requested" }
    text.add("keep {graph.name(keep.record)} ({reason})\n")
  }

  text.into_bytes()
}

// Without a prefix, these are lines of a graph file.
pub simd fn format_links(prefix: Str, names: Names, links: [Link]) -> List<u8> {
  sources = links.map(link => names.fetch(link.source()))
  targets = links.map(link => names.fetch(link.target()))
  var text = List<u8>()
  text.reserve(links.size * line_room)
  for at, link in links {
    text.extend(prefix)
    sources[at].add_to(edit text)
    text.push(' ')
    text.extend(link.kind().name)
    text.push(' ')
    targets[at].add_to(edit text)
    text.push('\n')
  }

  text
}

fn obstacle_lines(graph: Graph, obstacles: [Obstacle]) -> List<u8> {
  var text = ""
  for obstacle in obstacles {
    match obstacle {
      :protection(link) => text.add(
        "refused: {graph.name(link.source())} stays, and protects {graph.name(link.target())}\n"
      )
      :permanent(record) =>
        text.add("refused: {graph.name(record)} is permanent, and wasn't requested\n")
      :homeless(record) =>
        text.add("refused: {graph.name(record)} is kept, but would be out of reach\n")
    }
  }

  text.into_bytes()
}
