// Decides whether a saved plan may be applied to a graph, and which of the graph's lines then stay.
import bitset { BitSet }
import parallel
import ./consequences
import ./graph { Graph, Kind, Line, Link, Part, links_in }
import ./names { Id }
import ./plan { Plan }
import ./request { Request }
import ./rules

// What a saved plan says.
pub data Listing {
  removed: BitSet,
  named: List<Id> = [],              // those of the removed records that were named
  picked: List<Id> = [],             // and those that fitted a pattern when the plan was made
  shown_as_ordinary: List<Id> = [],  // the named ones whose lines don't say that they're permanent
  kept: BitSet = BitSet.new(),
  unlinked: List<Link> = [],  // just those that own or share, between records of today's graph
  added: List<Link> = [],     // in the plan's order
}

pub spec fn Listing.requested(self) -> [Id] { @named + @picked }

pub fn Listing.home(self) -> Id? { @added.first()?.source() }

pub fn Listing.changes_nothing(self) -> Bool { @removed.is_empty() and @added.is_empty() }

// The ways in which a saved plan can differ from the one that its requests would get today.
pub type Stale =
  | missing(Text)
  | unlisted(Text)
  | would_stay(Text)
  | refused
  | other_links
  | now_permanent(Text)
  | unlisted_cut(source: Text, Kind, target: Text)

pub Stale is Shown {
  fn text(self) -> Text {
    match self {
      :missing(name) => "it lists {name}, which isn't in the graph"
      :unlisted(name) => "it doesn't list {name}, which would go too"
      :would_stay(name) => "it lists {name}, which would stay"
      :refused => "it would now be refused"
      :other_links => "its new links would now be different"
      :now_permanent(name) => "it doesn't say that {name} is permanent"
      :unlisted_cut(source, kind, target) =>
        "it doesn't list `{source} {kind.name} {target}`, which would be cut"
    }
  }
}

// Returns a flag for each of the part's lines, which is set if the line stays.
pub fn lines_that_stay(part: Part, removed: BitSet) -> List<Bool> {
  // Exactly the listed records go, with the links to and from them, and every other line stays.
  claim result.size == part.lines().size and every at, line in part.lines() {
    result[at] == match line {
      :blank => true
      :record(id) => not removed.has(id)
      :link(link) => not removed.has(link.source()) and not removed.has(link.target())
    }
  }

  // The links that are left are those of the planned graph that join two survivors, in order.
  claim links_in(flagged(part.lines(), result)) == between_survivors(part.links(), removed)

  lines = part.lines()
  flags = lines.map(line => stays(line, removed))
  proof flagged_links(lines, flags, removed)
  flags
}

spec fn flagged(lines: [Line], flags: [Bool]) -> [Line] {
  if lines.size == 0 or flags.size != lines.size { return [] }
  last = lines.size - 1
  flagged(lines[..last], flags[..last]) + if flags[last] { [lines[last]] } else { [] }
}

spec fn between_survivors(links: [Link], removed: BitSet) -> [Link] {
  links.filter(link => not removed.has(link.source()) and not removed.has(link.target()))
}

proof fn flagged_links(lines: [Line], flags: [Bool], removed: BitSet) {
  require flags.size == lines.size, every at, line in lines { flags[at] == stays(line, removed) }
  claim links_in(flagged(lines, flags)) == between_survivors(links_in(lines), removed)

  if lines.size > 0 {
    flagged_links(lines[..lines.size - 1], flags[..lines.size - 1], removed)
  }
}

// No link that stays has lost the record at either end, whichever parts the two lines are in.
pub proof fn leaves_no_dangling_link(part: Part, other: Part, removed: BitSet) {
  claim if lines_that_stay(part, removed) returns flags
      and lines_that_stay(other, removed) returns other_flags {
    every at, line in part.lines() {
      every declared_at, declaration in other.lines() {
        if flags[at] and line is :link(link) and declaration is :record(id) {
          if id == link.source() or id == link.target() { other_flags[declared_at] }
        }
      }
    }
  }
}

// A protecting line is only taken out along with its protector, if the removal keeps to the rule
// that `check_up_to_date` promises.
pub proof fn cuts_no_protection(graph: Graph, removed: BitSet, part: Part) {
  require rules.keeps_protected(graph, removed), graph.parts.has(part)
  claim if lines_that_stay(part, removed) returns flags {
    every at, line in part.lines() {
      if line is :link(link) and link.kind() is :protects {
        flags[at] or removed.has(link.source())
      }
    }
  }

  prove every link in part.links() { graph.links().has(link) }
}

// The graph or the plan may have been edited since the plan was made, so this plans again.
pub fn check_up_to_date(graph: Graph, listing: Listing) {
  // A protection is never cut, unless its protector is removed.
  claim if succeeds { rules.keeps_protected(graph, listing.removed) }

  // No permanent record is removed unless it was named, and shown as permanent.
  claim if succeeds {
    rules.keeps_permanent(graph, listing.named, listing.removed)
      and rules.hides_nothing_permanent(graph, listing.shown_as_ordinary)
  }

  // No survivor loses an owning or sharing link unless it's listed.
  claim if succeeds {
    rules.lists_each_cut_hold(graph, listing.removed, listing.unlinked)
  }

  // The listed records are exactly those that go with the requested ones.
  claim if succeeds {
    rules.is_just_what_goes(graph, listing.requested(), listing.kept, listing.removed)
  }

  claim if succeeds {
    rules.keeps_shared(graph, listing.requested(), listing.kept, listing.removed)
  }

  claim if succeeds { rules.strands_nothing(graph, listing.kept, listing.removed) }

  // The listed links are exactly those that the kept records need, and leave them all in reach.
  claim if succeeds {
    rules.are_the_new_links(graph, listing.kept, listing.home(), listing.removed, listing.added)
      and rules.loses_nothing_kept(graph, listing.kept, listing.removed, listing.added)
  }

  // None of them dangles.
  claim if succeeds {
    every link in listing.added {
      not listing.removed.has(link.source()) and not listing.removed.has(link.target())
    }
  }

  // Such a listing is accepted, unless it has to be refused.
  claim if rules.is_just_what_goes(graph, listing.requested(), listing.kept, listing.removed)
      and rules.takes_nothing_kept(listing.kept, listing.removed)
      and rules.hides_nothing_permanent(graph, listing.shown_as_ordinary)
      and rules.lists_each_cut_hold(graph, listing.removed, listing.unlinked)
      and rules.are_the_new_links(
        graph,
        listing.kept,
        listing.home(),
        listing.removed,
        listing.added,
      )
      and rules.is_allowed(graph, listing.named, listing.kept, listing.home(), listing.removed) {
    succeeds
  }

  today = Plan(graph, Request {
    named: listing.named,
    picked: listing.picked,
    to_keep: listing.kept,
    home: listing.home(),
  })

  if not (today.goes.has_all(listing.removed) and listing.removed.has_all(today.goes)) {
    fail first_difference(graph, today.goes, listing.removed)
  }

  if today.is_refused() { fail Stale.refused }
  proof {
    consequences.same_losses_need_same_links(
      graph,
      listing.kept,
      listing.home(),
      today.goes,
      listing.removed,
      today.added,
    )
    consequences.new_links_are_unique(
      graph,
      listing.kept,
      listing.home(),
      listing.removed,
      today.added,
      listing.added,
    )
  }

  if not is_reordering(listing.added, today.added) { fail Stale.other_links }
  if listing.shown_as_ordinary.first_where(id => graph.permanent.has(id)) is some(id) {
    fail Stale.now_permanent(graph.name(id))
  }

  if first_unlisted_hold(today.cut, listing.unlinked) is some(link) {
    fail Stale.unlisted_cut(graph.name(link.source()), link.kind(), graph.name(link.target()))
  }
}

fn first_unlisted_hold(cut: [Link], listed: [Link]) -> Link? {
  claim match result {
    some(link) => cut.has(link) and link.holds() and not listed.has(link)
    none => every link in cut { not link.holds() or listed.has(link) }
  }

  holds = cut.filter(link => link.holds())
  if holds == listed { return none }

  // The last test is only run once, and spares the proof from knowing that the lists were sorted.
  unmatched = Set.of(left_by_merge(sorted(holds), sorted(listed)))
  cut.first_where(link => unmatched.has(link) and not listed.has(link))
}

fn sorted(take links: List<Link>) -> List<Link> {
  claim every link: Link { result.has(link) == (old links).has(link) }

  parallel.sort_by_int(edit links, link => link.sort_key())
  links
}

// Returns the links that aren't listed, if both lists are sorted. For millions of links, that's
// several times quicker than building a set.
fn left_by_merge(links: [Link], listed: [Link]) -> List<Link> {
  claim every link in links { result.has(link) or listed.has(link) }
  claim every link in result { links.has(link) }

  var left = List<Link>(), next = 0
  for link in links {
    while next < listed.size and listed[next].sort_key() < link.sort_key() { next += 1 }
    if listed.get(next) != link { left.push(link) }
  }

  left
}

// The graph's declarations may have moved since the plan was made, and with them its links' order.
fn is_reordering(listed: [Link], links: [Link]) -> Bool {
  claim result == rules.has_each_once(listed, links)

  var unlisted = Set.of(links)
  for done, link in listed {
    invariant every each: Link {
      unlisted.has(each) == (links.has(each) and not listed[..done].has(each))
    }

    invariant every at in 0..done { links.has(listed[at]) and not listed[..at].has(listed[at]) }

    if not unlisted.swap_remove(link) { return false }
  }

  unlisted.is_empty()
}

fn first_difference(graph: Graph, goes: BitSet, is_listed: BitSet) -> Stale {
  var differences = copy goes
  differences.toggle_all(is_listed)
  id = graph.in_order_of_appearance(differences, enough: 1).first()
    else panic("the two lists differ")
  if goes.has(id) { :unlisted(graph.name(id)) } else { :would_stay(graph.name(id)) }
}

fn stays(line: Line, goes: BitSet) -> Bool {
  match line {
    :blank => true
    :record(id) => not goes.has(id)
    :link(link) => not goes.has(link.source()) and not goes.has(link.target())
  }
}
