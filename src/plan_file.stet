// A plan's text format. It has the losses, then the links that survivors lose, and then a verdict:
//
//     remove show (requested)
//     remove label (owned by show)
//     remove photo (shared by show, and out of reach)
//     unlink hall shares show
//     total: remove 3 of 4 records, and cut 1 link from those that stay
//
// A refused plan ends with a `refused:` line for each obstacle, in place of the total.
import ./graph { Graph }
import ./pieces { byte_order_mark }
import ./plan { Plan }
import ./removal { Listing, Stale }

pub type BadPlan = was_refused | unfinished | malformed(line_number: Int)

pub BadPlan is Shown {
  fn text(self) -> Text {
    match self {
      :was_refused => "this plan was refused"
      :unfinished => "this isn't a whole plan, since it doesn't end with a total"
      :malformed(line_number) => "line {line_number}: this isn't a line of a plan"
    }
  }
}

pub fn format(graph: Graph, plan: Plan) -> Text {
  var text = ""
  for loss in plan.losses {
    name = graph.name(loss.record)
    match loss.reason {
      :requested => text.add("remove {name} (requested)\n")
      :owned_by(owner) => text.add("remove {name} (owned by {graph.name(owner)})\n")
      :shared_by(sharer) =>
        text.add("remove {name} (shared by {graph.name(sharer)}, and out of reach)\n")
    }
  }

  if plan.is_refused() {
    add_obstacles(edit text, graph, plan)
  } else {
    add_ending(edit text, graph, plan)
  }

  text
}

fn add_obstacles(edit text: Text, graph: Graph, plan: Plan) {
  for obstacle in plan.obstacles {
    match obstacle {
      :protection(link) => text.add(
        "refused: {graph.name(link.source())} stays, and protects {graph.name(link.target())}\n"
      )
      :permanent(record) =>
        text.add("refused: {graph.name(record)} is permanent, and wasn't requested\n")
    }
  }
}

fn add_ending(edit text: Text, graph: Graph, plan: Plan) {
  for link in plan.cut {
    text.add("unlink {graph.name(link.source())} {link.kind().name} {graph.name(link.target())}\n")
  }

  records = graph.record_count().with_noun("record", "records")
  links = plan.cut.size.with_noun("link", "links")
  text.add("total: remove {plan.losses.size} of {records}, and cut {links} from those that stay\n")
}

// Reads which records a plan removes. The rest of it is for people, and follows from the graph.
pub fn parse(text: Str, graph: Graph) -> Listing {
  var listing = Listing {}, has_total = false, line_number = 0
  for line in text.trim_prefix(byte_order_mark).split('\n') {
    line_number += 1
    if line.is_blank() { continue }
    if has_total { fail BadPlan.malformed(line_number) }
    match line.trim().cut(' ') {
      ("remove", some(rest)) => {
        (name, some(reason)) = rest.cut(' ') else fail BadPlan.malformed(line_number)
        record = graph.find(name) else fail Stale.missing(name)
        listing.removed.push(record)
        if reason == "(requested)" { listing.requested.push(record) }
      }
      ("unlink", _) => {}
      ("total:", _) => has_total = true
      ("refused:", _) => fail BadPlan.was_refused
      else => fail BadPlan.malformed(line_number)
    }
  }

  if not has_total { fail BadPlan.unfinished }
  listing
}
