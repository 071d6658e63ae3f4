// Decides whether a saved plan is out of date.
import bitset { BitSet }
import ./consequences
import ./graph { Graph, Kind }
import ./link_lists { first_unlisted_hold, is_reordering }
import ./listings { Listing }
import ./plan { Plan }
import ./request { Request }
import ./rules

// The ways in which a saved plan can differ from the one that its requests would get today.
pub type Stale =
  | missing(Text)
  | unlisted(Text)
  | would_stay(Text)
  | refused
  | other_links
  | now_permanent(Text)
  | unlisted_cut(source: Text, Kind, target: Text)

pub Stale is Shown {
  fn text(self) -> Text {
    match self {
      :missing(name) => "it lists {name}, which isn't in the graph"
      :unlisted(name) => "it doesn't list {name}, which would go too"
      :would_stay(name) => "it lists {name}, which would stay"
      :refused => "it would now be refused"
      :other_links => "its new links would now be different"
      :now_permanent(name) => "it doesn't say that {name} is permanent"
      :unlisted_cut(source, kind, target) =>
        "it doesn't list `{source} {kind.name} {target}`, which would be cut"
    }
  }
}

// The graph or the plan may have been edited since the plan was made, so this plans again.
pub fn check_up_to_date(graph: Graph, listing: Listing) {
  // A protection is never cut, unless its protector is removed.
  claim if succeeds { rules.keeps_protected(graph, listing.removed) }

  // No permanent record is removed unless it was named, and shown as permanent.
  claim if succeeds {
    rules.keeps_permanent(graph, listing.named(), listing.removed)
      and rules.hides_nothing_permanent(graph, listing.named_lines)
  }

  // No survivor loses an owning or sharing link unless it's listed.
  claim if succeeds {
    rules.lists_each_cut_hold(graph, listing.removed, listing.unlinked)
  }

  // The listed records are exactly those that go with the requested ones.
  claim if succeeds {
    rules.is_just_what_goes(graph, listing.requested(), listing.kept, listing.removed)
  }

  claim if succeeds {
    rules.keeps_shared(graph, listing.requested(), listing.kept, listing.removed)
  }

  claim if succeeds { rules.strands_nothing(graph, listing.kept, listing.removed) }

  // The listed links are exactly those that the kept records need, and leave them all in reach.
  claim if succeeds {
    rules.are_the_new_links(graph, listing.kept, listing.home(), listing.removed, listing.added)
      and rules.loses_nothing_kept(graph, listing.kept, listing.removed, listing.added)
  }

  // None of them dangles.
  claim if succeeds {
    every link in listing.added {
      not listing.removed.has(link.source()) and not listing.removed.has(link.target())
    }
  }

  // Such a listing is accepted, unless it has to be refused.
  claim if rules.is_just_what_goes(graph, listing.requested(), listing.kept, listing.removed)
      and rules.takes_nothing_kept(listing.kept, listing.removed)
      and rules.hides_nothing_permanent(graph, listing.named_lines)
      and rules.lists_each_cut_hold(graph, listing.removed, listing.unlinked)
      and rules.are_the_new_links(
        graph,
        listing.kept,
        listing.home(),
        listing.removed,
        listing.added,
      )
      and rules.is_allowed(graph, listing.named(), listing.kept, listing.home(), listing.removed) {
    succeeds
  }

  today = Plan(graph, Request {
    named: listing.named(),
    picked: listing.picked,
    to_keep: listing.kept,
    home: listing.home(),
  })

  if not (today.goes.has_all(listing.removed) and listing.removed.has_all(today.goes)) {
    fail first_difference(graph, today.goes, listing.removed)
  }

  proof consequences.same_losses_are_allowed_alike(
    graph,
    listing.named(),
    listing.kept,
    listing.home(),
    today.goes,
    listing.removed,
  )

  if today.is_refused() { fail Stale.refused }
  proof {
    consequences.same_losses_need_same_links(
      graph,
      listing.kept,
      listing.home(),
      today.goes,
      listing.removed,
      today.added,
    )
    consequences.new_links_are_unique(
      graph,
      listing.kept,
      listing.home(),
      listing.removed,
      today.added,
      listing.added,
    )
  }

  if not is_reordering(listing.added, today.added) { fail Stale.other_links }
  for line in listing.named_lines {
    if graph.permanent.has(line.record) and not line.says_permanent {
      fail Stale.now_permanent(graph.name(line.record))
    }
  }

  if first_unlisted_hold(today.cut, listing.unlinked) is some(link) {
    fail Stale.unlisted_cut(graph.name(link.source()), link.kind(), graph.name(link.target()))
  }
}

fn first_difference(graph: Graph, goes: BitSet, is_listed: BitSet) -> Stale {
  var differences = copy goes
  differences.toggle_all(is_listed)
  id = graph.in_order_of_appearance(differences, enough: 1).first()
    else panic("the two lists differ")
  if goes.has(id) { :unlisted(graph.name(id)) } else { :would_stay(graph.name(id)) }
}
