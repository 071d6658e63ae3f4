import ./audit
import ./graph_file
import ./model { Museum, Tie }
import ./plain

// Traces links such as "a owns b, b shares c", in which `root` is the one permanent record.
fn losses_of(links: Str, requested: Str, kept: Str = "") -> Text {
  var file = "permanent root\n", declared = Set.of(["root"])
  for link in links.split(',') {
    [source, _, target] = link.words().list() else panic("a link has three words")
    for name in [source, target] {
      if not declared.has(name) { file.add("record {name}\n") }
      declared.add(name)
    }

    file.add("{link}\n")
  }

  indexed = graph_file.read(:memory(file.into_bytes()))
  graph = indexed.graph
  ids = requested.words().map(name => indexed.find(name) else panic("{name} is in a link"))
  kept_ids = kept.words().map(name => indexed.find(name) else panic("{name} is in a link"))
  traced = trace_losses(graph, ids, set_of(kept_ids, graph.record_count()))
  traced.losses.map(loss => graph.name(loss.record)).join(" ")
}

test "an owner takes what it owns, whoever else owns or shares that" {
  expect losses_of("root shares a, a owns b, b owns c", "a") == "a b c"
  expect losses_of("root shares a, a owns b, root shares b", "a") == "a b"
  expect losses_of("root shares a, a owns b, root owns b", "a") == "a b"
  expect losses_of("root shares a, a owns b", "b") == "b"
}

test "a shared record stays while a reachable sharer remains" {
  links = "root shares a, root shares b, a shares photo, b shares photo"
  expect losses_of(links, "a") == "a"
  expect losses_of(links, "a b") == "a b photo"
  expect losses_of(links, "photo photo") == "photo"
}

test "records that only share each other go together" {
  expect losses_of("root shares a, a shares b, b shares c, c shares b, c shares c", "a") == "a b c"
}

test "a mention or a protection neither keeps a record nor takes it" {
  verb = each("mentions", "protects")
  expect losses_of("root shares a, a shares b, root {verb} b, a {verb} c", "a") == "a b"
}

test "a record that falls out of reach takes what it owns, and so on" {
  links = "root shares a, a shares b, b owns c, root shares c, c shares d, d owns e, root shares e"
  expect losses_of(links, "a") == "a b c d e"
}

test "a record that was in reach at first goes when its last route does" {
  links = "root shares a, a shares photo, a shares b, b owns c, root shares c, c shares d"
  expect losses_of("{links}, d shares photo", "a") == "a b c d photo"
}

test "records that were already out of reach go only with a record that holds them" {
  expect losses_of("root shares a, stray owns b, root shares b", "a") == "a"
  expect losses_of("root shares a, a shares b, stray shares b", "a") == "a b"
  expect losses_of("stray shares b, stray shares c, root shares c", "stray") == "stray b"
}

test "no owner or sharer takes a kept record, and it keeps others in reach" {
  links = "root shares a, a {each("owns", "shares")} photo, photo owns b, a shares c, b shares c"
  expect losses_of(links, "a", kept: "photo") == "a"
  expect losses_of("a shares b, stray shares b", "a", kept: "stray") == "a"
}

test "what a kept record owns still goes if another owner goes" {
  expect losses_of("a owns photo, photo owns b, a owns b", "a", kept: "photo") == "a b"
}

fn kept_in(museum: Museum) -> BitSet { BitSet.of(museum.kept.map(record => Size(record))) }

// Compares the losses with the model's, and checks that each reason was true when it was given.
fn check_against_model(museum: Museum, search_allowance: Size?) {
  (graph, requested) = (graph_file.parse(museum.file()), museum.named.map(id => Id(id)))
  traced = trace_losses(graph, requested, kept_in(museum), search_allowance)
  expect audit.passes(graph, requested, kept_in(museum), traced)

  var gone = Set<Int>()
  for loss in traced.losses {
    target = Int(loss.record)
    expect not gone.has(target)
    match loss.reason {
      :requested => expect museum.named.has(target)
      :owned_by(source) =>
        expect gone.has(source) and museum.ties.has(Tie { source, verb: "owns", target })
      :shared_by(source) => {
        expect gone.has(source) and museum.ties.has(Tie { source, verb: "shares", target })
        expect not museum.reachable(gone).has(target)
      }
    }

    gone.add(target)
  }

  expect gone == museum.losses()
  expect traced.goes.list().map(id => Int(id)) == gone.keys().sorted()
}

// With these it only marks, mixes the two in different amounts, or only searches.
const search_allowances: List<Size?> = [0, 3, none, 1_000_000]

test "random museums lose what the model says" {
  set_time_limit(120s)
  search_allowance = each(search_allowances)
  for seed in 0..3000 {
    museum = Museum.random(seed, if seed < 2500 { 10 } else { 80 })
    check_against_model(museum, search_allowance)
    check_against_model(museum.keeping_some(seed), search_allowance)
  }
}

test "every way to own and share among three records and a permanent one matches the model" {
  set_time_limit(120s)
  search_allowance = each(search_allowances)
  kept = each(List<Int>(), [2])
  pairs = [(0, 1), (0, 2), (0, 3), (1, 2), (1, 3), (2, 1), (2, 3), (3, 1), (3, 2)]
  for choices in 0..3.pow(pairs.size) {
    var ties = List<Tie>()
    for at, (source, target) in pairs {
      choice = choices / 3.pow(at) % 3
      if choice > 0 {
        ties.push(Tie { source, verb: ["owns", "shares"][choice - 1], target })
      }
    }

    check_against_model(
      Museum { is_permanent: [true, false, false, false], ties, named: [1], kept },
      search_allowance,
    )
  }
}

fn reason_text(graph: Graph, reason: Reason) -> Text {
  match reason {
    :requested => "requested"
    :owned_by(owner) => "owned by {graph.name(owner)}"
    :shared_by(sharer) => "shared by {graph.name(sharer)}, and out of reach"
  }
}

fn check_against_plain(museum: Museum, search_allowance: Size?) {
  graph = graph_file.parse(museum.file(), piece_size: 400)
  requested = museum.named.map(record => Id(record))
  expected = plain.trace(plain.parse(museum.file()), museum.named, museum.kept, search_allowance)

  // With these it forecasts every short search, some or none.
  for (long_queue, batch_steps) in [(1, 8), (1, 1000), (4, 32), (1_000_000, 1)] {
    traced = trace_losses(graph, requested, kept_in(museum), search_allowance, Pace {
      long_queue,
      batch_steps,
    })

    expect audit.passes(graph, requested, kept_in(museum), traced)
    expect traced.losses.map(loss => (Int(loss.record), reason_text(graph, loss.reason)))
      == expected.map((record, reason) => (record, reason))
  }
}

test "the losses come in the plain version's order, with its reasons" {
  set_time_limit(120s)
  search_allowance = each(search_allowances)
  for seed in 0..300 {
    museum = Museum.random(seed, if seed < 294 { 60 } else { 600 })
    check_against_plain(museum, search_allowance)
    check_against_plain(museum.keeping_some(seed), search_allowance)
  }
}
