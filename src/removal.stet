// Decides whether a saved plan may be applied to a graph, and which of the graph's lines then stay.
import bitset { BitSet }
import ./audit
import ./graph { Graph, Line }
import ./names { Id }
import ./plan { Plan, keeps_permanent, keeps_protected }

// The records that a saved plan removes, and those among them that were requested.
pub data Listing { removed: BitSet, requested: List<Id> = [] }

// The ways in which a saved plan can differ from the one that its requests would get today.
pub type Stale = missing(Text) | unlisted(Text) | would_stay(Text) | refused

pub Stale is Shown {
  fn text(self) -> Text {
    match self {
      :missing(name) => "it lists {name}, which isn't in the graph"
      :unlisted(name) => "it doesn't list {name}, which would go too"
      :would_stay(name) => "it lists {name}, which would stay"
      :refused => "it would now be refused"
    }
  }
}

// Returns a flag for each of the graph's lines, which is set if the line stays.
pub fn lines_that_stay(graph: Graph, listing: Listing) -> List<Bool> {
  // Exactly the listed records go, with the links to and from them, and every other line stays.
  tested claim if succeeds {
    result.size == graph.lines().size and every at, line in graph.lines() {
      result[at] == match line {
        :blank => true
        :record(id) => not listing.removed.has(id)
        :link(link) =>
          not listing.removed.has(link.source()) and not listing.removed.has(link.target())
      }
    }
  }

  // No link that stays has lost the record at either end.
  tested claim if succeeds {
    every at, line in graph.lines() {
      every declared_at, declaration in graph.lines() {
        if result[at] and line is :link(link) and declaration is :record(id) {
          if id == link.source() or id == link.target() { result[declared_at] }
        }
      }
    }
  }

  // A protection is never cut, unless its protector is removed.
  tested claim if succeeds {
    every at, line in graph.lines() {
      if line is :link(link) and link.kind() is :protects {
        result[at] or listing.removed.has(link.source())
      }
    }
  }

  // No permanent record is removed unless it was requested.
  tested claim if succeeds {
    every id in 0..graph.record_count() {
      if listing.removed.has(id) and graph.permanent.has(id) {
        any named in listing.requested { named == id }
      }
    }
  }

  check_up_to_date(graph, listing.requested, listing.removed)
  graph.parts.flat_map(part => part.lines().map(line => stays(line, listing.removed)))
}

// The graph or the plan may have been edited since the plan was made, so this plans again.
fn check_up_to_date(graph: Graph, requested: [Id], is_listed: BitSet) {
  tested claim if succeeds {
    keeps_protected(graph, is_listed) and keeps_permanent(graph, requested, is_listed)
  }

  tested claim if succeeds {
    audit.cascades(graph, requested, is_listed) and audit.keeps_shared(graph, requested, is_listed)
  }

  today = Plan(graph, requested)
  if not (today.goes.has_all(is_listed) and is_listed.has_all(today.goes)) {
    fail first_difference(graph, today.goes, is_listed)
  }

  if today.is_refused() { fail Stale.refused }
}

fn first_difference(graph: Graph, goes: BitSet, is_listed: BitSet) -> Stale {
  var differences = copy goes
  differences.toggle_all(is_listed)
  id = graph.in_order_of_appearance(differences, enough: 1).first()
    else panic("the two lists differ")
  if goes.has(id) { :unlisted(graph.name(id)) } else { :would_stay(graph.name(id)) }
}

fn stays(line: Line, goes: BitSet) -> Bool {
  match line {
    :blank => true
    :record(id) => not goes.has(id)
    :link(link) => not goes.has(link.source()) and not goes.has(link.target())
  }
}
