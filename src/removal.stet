// Chooses the lines of a graph that stay when some of its records are removed.
import bitset { BitSet }
import ./graph { Graph, Line, Link, Part, links_in }
import ./rules

// Returns a flag for each of the part's lines, which is set if the line stays.
pub fn lines_that_stay(part: Part, removed: BitSet) -> List<Bool> {
  // Exactly the listed records go, with the links to and from them, and every other line stays.
  claim result.size == part.lines().size and every at, line in part.lines() {
    result[at] == match line {
      :blank => true
      :record(id) => not removed.has(id)
      :link(link) => not removed.has(link.source()) and not removed.has(link.target())
    }
  }

  // The links that are left are those of the planned graph that join two survivors, in order.
  claim links_in(flagged(part.lines(), result)) == between_survivors(part.links(), removed)

  lines = part.lines()
  flags = lines.map(line => stays(line, removed))
  proof flagged_links(lines, flags, removed)
  flags
}

fn stays(line: Line, removed: BitSet) -> Bool {
  match line {
    :blank => true
    :record(id) => not removed.has(id)
    :link(link) => not removed.has(link.source()) and not removed.has(link.target())
  }
}

spec fn flagged(lines: [Line], flags: [Bool]) -> [Line] {
  if lines.size == 0 or flags.size != lines.size { return [] }
  last = lines.size - 1
  flagged(lines[..last], flags[..last]) + if flags[last] { [lines[last]] } else { [] }
}

spec fn between_survivors(links: [Link], removed: BitSet) -> [Link] {
  links.filter(link => not removed.has(link.source()) and not removed.has(link.target()))
}

proof fn flagged_links(lines: [Line], flags: [Bool], removed: BitSet) {
  require flags.size == lines.size, every at, line in lines { flags[at] == stays(line, removed) }
  claim links_in(flagged(lines, flags)) == between_survivors(links_in(lines), removed)

  if lines.size > 0 {
    flagged_links(lines[..lines.size - 1], flags[..lines.size - 1], removed)
  }
}

// No link that stays has lost the record at either end, whichever parts the two lines are in.
pub proof fn leaves_no_dangling_link(part: Part, other: Part, removed: BitSet) {
  claim if lines_that_stay(part, removed) returns flags
      and lines_that_stay(other, removed) returns other_flags {
    every at, line in part.lines() {
      every declared_at, declaration in other.lines() {
        if flags[at] and line is :link(link) and declaration is :record(id) {
          if id == link.source() or id == link.target() { other_flags[declared_at] }
        }
      }
    }
  }
}

// A protecting line is only taken out along with its protector, if the removal keeps to the rule
// that `staleness.check_up_to_date` promises.
pub proof fn cuts_no_protection(graph: Graph, removed: BitSet, part: Part) {
  require rules.keeps_protected(graph, removed), graph.parts.has(part)
  claim if lines_that_stay(part, removed) returns flags {
    every at, line in part.lines() {
      if line is :link(link) and link.kind() is :protects {
        flags[at] or removed.has(link.source())
      }
    }
  }

  prove every link in part.links() { graph.links().has(link) }
}
