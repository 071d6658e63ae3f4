import ./graph_file
import ./plain
import ./untidy { UntidyFile, damaged }

// Returns the names on each kind of a plan's lines, or what's wrong with it.
fn reading(plan_text: Str, contents: [u8], piece_size: Size) -> Text {
  indexed = graph_file.read(:memory(copy contents))
  graph = indexed.graph
  listing = parse(:memory(copy plan_text.bytes), indexed, piece_size) catch e {
    return match e {
      BadPlan(error) => "saved: {error}"
      Stale(error) => "saved is out of date: {error}"
      else => "unreadable"
    }
  }

  removed = listing.removed.list().map(id => copy graph.name(Id(id)))
  kept = listing.kept.list().map(id => copy graph.name(Id(id)))
  links = listing.added.map(link => "{graph.name(link.source())} {graph.name(link.target())}")
  named = listing.named().map(id => copy graph.name(id))
  picked = listing.picked.map(id => copy graph.name(id))
  ordinary = listing.named_lines
    .filter(line => not line.says_permanent)
    .map(line => copy graph.name(line.record))
  unlinks = listing.unlinked.map(link => {
    "unlink {graph.name(link.source())} {link.kind().name} {graph.name(link.target())}"
  })

  "{removed.sorted()} {named} {picked} {ordinary} {kept.sorted()} {unlinks} {links}"
}

fn plain_reading(plan_text: Str, contents: [u8]) -> Text {
  graph = plain.parse(contents)
  listed = plain.read_plan(graph, plan_text) catch e { return e.message }
  removed = Set.of(listed.removed).keys().map(id => graph.names[id])
  kept = Set.of(listed.kept).keys().map(id => graph.names[id])
  links = listed.links.map(((home, id)) => "{graph.names[home]} {graph.names[id]}")
  named = listed.named.map(id => graph.names[id])
  picked = listed.picked.map(id => graph.names[id])
  ordinary = listed.on_plain_lines.map(id => graph.names[id])
  unlinks = listed.unlinks.filter(line => {
    line.split(' ').list() is [_, source, "owns" | "shares", target]
      and graph.ids.has(source)
      and graph.ids.has(target)
  })

  "{removed.sorted()} {named} {picked} {ordinary} {kept.sorted()} {unlinks} {links}"
}

test "a plan is read as the plain version reads it, wherever its pieces are cut" {
  set_time_limit(120s)
  piece_size = each(9, 100, usual_piece_size)
  (keeps, picks) = each((false, false), (true, false), (true, true))
  for seed in 0..150 {
    sample = UntidyFile.random(seed, 12)
    var options = if keeps { sample.options } else { plain.Options {} }
    if picks { options.patterns = sample.patterns }
    plan_text = plain.plan(sample.contents, sample.named, options)
    for text in [
      plan_text,
      damaged(plan_text, seed).utf8_lossy(),
      "\u{feff} {plan_text.replace("\n", "\r\n\u{a0}\n\t")}",
      plan_text + "\n\n" + plan_text,
    ] {
      expect reading(text, sample.contents, piece_size) == plain_reading(text, sample.contents)
    }
  }
}
