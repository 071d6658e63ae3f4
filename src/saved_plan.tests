import ./graph_file
import ./plain
import ./untidy { UntidyFile, damaged }

// Returns the names of the records that a plan removes and requests, or what's wrong with it.
fn reading(plan_text: Str, contents: [u8], piece_size: Size) -> Text {
  indexed = graph_file.read(:memory(copy contents))
  graph = indexed.graph
  listing = parse(:memory(copy plan_text.bytes), indexed, piece_size) catch e {
    return match e {
      BadPlan(error) => "saved: {error}"
      Stale(error) => "saved is out of date: {error}"
      else => "unreadable"
    }
  }

  removed = listing.removed.list().map(id => copy graph.name(Id(id)))
  "{removed.sorted()} {listing.requested.map(id => copy graph.name(id))}"
}

fn plain_reading(plan_text: Str, contents: [u8]) -> Text {
  graph = plain.parse(contents)
  (removed, requested) = plain.listed_records(graph, plan_text) catch e { return e.message }
  names = Set.of(removed).keys().map(id => graph.names[id])
  "{names.sorted()} {requested.map(id => graph.names[id])}"
}

test "a plan is read as the plain version reads it, wherever its pieces are cut" {
  set_time_limit(120s)
  piece_size = each(9, 100, usual_piece_size)
  for seed in 0..150 {
    sample = UntidyFile.random(seed, 12)
    plan_text = plain.plan(sample.contents, sample.requested)
    for text in [
      plan_text,
      damaged(plan_text, seed).utf8_lossy(),
      "\u{feff} {plan_text.replace("\n", "\r\n\u{a0}\n\t")}",
      plan_text + "\n\n" + plan_text,
    ] {
      expect reading(text, sample.contents, piece_size) == plain_reading(text, sample.contents)
    }
  }
}
