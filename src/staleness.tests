// Which saved plans `apply` turns down, and which changes a plan outlasts.
import random
import server/scenarios { CommandResult, read_file, run_command, write_file }
import ./machine { complaint, with_graph, with_museum }
import ./model { Museum, Tie }
import ./plain
import ./quick_apply { graph_after_apply }
import ./samples {
  museum, nile_plan, photo_graph, photo_plan, plain_plan_for, vault_graph, vault_refusal,
  year_graph, year_plan,
}
import ./saved_plan

// The graph has changed

table Change    | lines: Str                       | complaint: Str {
  new_label     | "record new\nnile-1998 owns new" | "it doesn't list new, which would go too"
  new_sharer    | "gold-2026 shares barge-photo"   | "it lists barge-photo, which would stay"
  new_protector | "gold-2026 protects nile-label"  | "it would now be refused"
}

test "a plan that the graph has outgrown changes nothing" with scenarios {
  change = each(Change.all)
  with_museum(() => {
    write_file("museum", museum + change.lines)
    expect run_command("apply museum nile")
      == complaint(1, "nile is out of date: {change.complaint}")
    expect read_file("museum") == museum + change.lines
  })
}

test "a plan outlasts changes that don't alter its losses, but applies only once" with scenarios {
  with_museum(() => {
    write_file("museum", "record new\nnew mentions nile-label\n{museum}")
    expect run_command("apply museum nile") == CommandResult {}
    expect (try read_file("museum")).starts_with("record new\n# A small museum")
    expect run_command("apply museum nile")
      == complaint(1, "nile is out of date: it lists nile-1998, which isn't in the graph")
  })
}

test "a plan whose kept records or home have changed is out of date" with scenarios {
  (before, after, why) = each(
    ("collection owns", "collection mentions", "it would now be refused"),
    ("label shares scan", "archive owns photo", "its new links would now be different"),
    ("label shares scan", "label owns archive", "it doesn't list archive, which would go too"),
    ("archive", "store", "it lists archive, which isn't in the graph"),
    ("photo", "image", "it lists photo, which isn't in the graph"),
  )

  graph = photo_graph.replace(before, after)
  with_graph(graph, () => {
    write_file("saved", photo_plan)
    expect run_command("apply graph saved") == complaint(1, "saved is out of date: {why}")
    expect read_file("graph") == graph
  })
}

test "a plan with picked records goes out of date as any other does" with scenarios {
  (before, after, why) = each(
    ("record silk", "permanent silk", "it would now be refused"),
    ("gold-2026 mentions", "gold-2026 protects", "it would now be refused"),
    ("silk-1998", "jade-1998", "it lists silk-1998, which isn't in the graph"),
    (
      "record gold",
      "record jade-1998\nsilk-1998 owns jade-1998\nrecord gold",
      "it doesn't list jade-1998, which would go too",
    ),
  )

  graph = year_graph.replace(before, after)
  with_graph(graph, () => {
    write_file("saved", year_plan)
    expect run_command("apply graph saved") == complaint(1, "saved is out of date: {why}")
    expect read_file("graph") == graph
  })
}

// Cutting only what was approved

const gold_graph = """
  permanent collection
  record nile
  record gold
  record photo
  record draft
  collection shares nile
  collection shares gold
  nile owns photo

  """

const approved_plan = """
  remove nile (requested)
  remove photo (owned by nile)
  unlink collection shares nile
  total: remove 2 of 5 records, and cut 1 link from those that stay

  """

const without_nile = "permanent collection\nrecord gold\nrecord draft\ncollection shares gold\n"

fn approved_with(unlinks: Str) -> Text { approved_plan.replace("total:", "{unlinks}total:") }

test "a survivor's owning or sharing link that the plan doesn't list puts it out of date"
    with scenarios {
  (links, unlinks, unlisted) = each(
    ("gold owns photo\n", "", "gold owns photo"),
    (
      "gold shares photo\ndraft shares photo\n",
      "unlink gold shares photo\nunlink draft owns photo\n",
      "draft shares photo",
    ),
    ("gold owns photo\n", "unlink photo owns gold\nunlink gold owns nile\n", "gold owns photo"),
    ("gold owns photo\n", "unlink gold owns\nunlink gold owns photo too\n", "gold owns photo"),
  )

  with_graph(gold_graph + links, () => {
    write_file("saved", approved_with(unlinks))
    expect run_command("apply graph saved")
      == complaint(1, "saved is out of date: it doesn't list `{unlisted}`, which would be cut")
    expect read_file("graph") == gold_graph + links
  })
}

test "a plan outlasts listed links that move, go or repeat, new mentions, and a loss's new links"
    with scenarios {
  links = "gold shares photo\ndraft mentions nile\nphoto shares nile\nphoto shares gold\n"
  unlinks = "unlink gold shares photo\nunlink draft owns photo\nunlink deleted owns photo\n"
  with_graph("gold shares photo\n{gold_graph}{links}", () => {
    write_file("saved", approved_with(unlinks))
    expect run_command("apply graph saved") == CommandResult {}
    expect read_file("graph") == without_nile
  })
}

// Removing a permanent record only if that was approved

test "a named record that has become permanent puts a plan out of date" with scenarios {
  graph = gold_graph.replace("record nile", "permanent nile")
  with_graph(graph, () => {
    for plan in [approved_plan + "", "remove nile (requested, permanent)\n" + approved_plan] {
      write_file("saved", plan)
      expect run_command("apply graph saved")
        == complaint(1, "saved is out of date: it doesn't say that nile is permanent")
      expect read_file("graph") == graph
    }
  })
}

test "a record that's shown as permanent goes, whether or not it still is" with scenarios {
  with_graph(gold_graph.replace("record nile", each("permanent nile", "record nile")), () => {
    write_file("saved", approved_plan.replace("(requested)", "(requested, permanent)"))
    expect run_command("apply graph saved") == CommandResult {}
    expect read_file("graph") == without_nile
  })
}

test "a comment may end with CRs and spaces" with scenarios {
  graph = gold_graph
    .replace("record nile", "permanent nile")
    .replace("record photo", "record photo # 1998\r \r")
  with_graph(graph, () => {
    write_file("saved", approved_plan.replace("(requested)", "(requested, permanent)"))
    expect run_command("apply graph saved") == CommandResult {}
    expect read_file("graph") == without_nile
  })
}

// The plan has been edited or damaged

test "a refused, cut or edited plan changes nothing" with scenarios {
  with_museum(() => {
    refused = run_command("plan museum silk-road-2004").stdout
    for (text, exit_code, message) in [
      (refused, 1, "saved: this plan was refused"),
      (refused.replace("refused:", "total:"), 1, "saved is out of date: it would now be refused"),
      (
        "remove gold-2026 (owned by nile-1998)\n" + nile_plan,
        1,
        "saved is out of date: it lists gold-2026, which would stay",
      ),
      (
        "remove nile-label (requested)\n",
        2,
        "saved: this isn't a whole plan, since it doesn't end with a total",
      ),
      (nile_plan + nile_plan, 2, "saved: line 8: this isn't a line of a plan"),
      (museum + "", 2, "saved: line 1: this isn't a line of a plan"),
    ] {
      write_file("saved", text)
      expect run_command("apply museum saved") == complaint(u8(exit_code), message)
      expect read_file("museum") == museum
    }

    expect run_command("apply missing nile") == complaint(2, "missing: no such file or folder")
    expect read_file("missing") is none
  })
}

test "a plan that was refused for several reasons changes nothing" with scenarios {
  with_graph(vault_graph, () => {
    write_file("saved", vault_refusal)
    expect run_command("apply graph saved") == complaint(1, "saved: this plan was refused")
    expect read_file("graph") == vault_graph
  })
}

test "a plan that lacks only its total changes nothing" with scenarios {
  graph = "permanent collection\nrecord nile\ncollection shares nile\n"
  with_graph(graph, () => {
    write_file("saved", "remove nile (requested)\nunlink collection shares nile\n")
    expect run_command("apply graph saved")
      == complaint(2, "saved: this isn't a whole plan, since it doesn't end with a total")
    expect read_file("graph") == graph
  })
}

test "a plan that's cut short is only accepted if the cut is in its total" with scenarios {
  set_time_limit(120s)
  with_museum(() => {
    (losses, _) = nile_plan.cut_text("total:")
    applied = plain.apply(museum, nile_plan).utf8_lossy()
    for size in 0..nile_plan.size {
      write_file("nile", nile_plan[..size])
      write_file("museum", museum)
      exit_code = run_command("apply museum nile").exit_code
      expect (exit_code, try read_file("museum"))
        == if size < losses.size + "total:".size { (2, copy museum) } else { (0, applied) }
    }
  })
}

test "a plan whose keep or link lines were edited changes nothing" with scenarios {
  (link, stale) = ("link archive shares photo\n", "saved is out of date:")
  other_links = complaint(1, "{stale} its new links would now be different")
  with_graph(photo_graph, () => {
    for (before, after, expected) in [
      (link, "", complaint(1, "{stale} it would now be refused")),
      (link, "{link}{link}", other_links),
      (link, "{link}link collection shares photo\n", other_links),
      (link, "{link}link archive shares scan\n", other_links),
      (link, "{link}link archive shares label\n", other_links),
      (link, "{link}keep scan (requested)\n", other_links),
      ("shares photo", "owns photo", complaint(2, "saved: line 7: this isn't a line of a plan")),
      (
        "keep photo",
        "unlink photo",
        complaint(1, "{stale} it doesn't list photo, which would go too"),
      ),
      ("keep photo", "keep nile", complaint(2, "saved: nile can't be both requested and kept")),
    ] {
      write_file("saved", photo_plan.replace(before, after))
      expect run_command("apply graph saved") == expected and read_file("graph") == photo_graph
    }
  })
}

test "a plan that's edited to keep a picked record changes nothing" with scenarios {
  with_graph(year_graph, () => {
    write_file("saved", "keep silk-1998 (requested)\n" + year_plan)
    expect run_command("apply graph saved")
      == complaint(2, "saved: silk-1998 can't be both requested and kept")
    expect read_file("graph") == year_graph
  })
}

test "a plan that removes nothing, or isn't UTF-8, changes nothing" with scenarios {
  with_museum(() => {
    write_file("empty", "total: nothing")
    write_file("garbled", concat([nile_plan, [0xff]]))
    expect run_command("apply museum empty") == CommandResult {}
    expect run_command("apply missing garbled") == complaint(2, "garbled: it isn't UTF-8 text")
    expect read_file("museum") == museum
  })
}

// Random changes. These tests only go by the text of the plan and of the graph, as the person who
// approved it would.

data Approval { plan: Text, planned: Museum, today: Museum }

fn Approval.random(seed: Int, change: fn(edit Museum, edit random.Rng)) -> Approval {
  planned = Museum.random(seed, 8).keeping_some(seed)
  plan = plain_plan_for(planned)
  var today = copy planned, rng = random.new(seed + 4)
  for _ in 0..=rng.below(3) { change(edit today, edit rng) }
  rng.shuffle(edit today.ties)
  Approval { plan, planned, today }
}

fn change_a_link(edit sample: Museum, edit rng: random.Rng) {
  size = sample.is_permanent.size
  verb = ["owns", "shares", "mentions"][rng.below(3)]
  at = rng.below(sample.ties.size + 1)
  match rng.below(6) {
    0 if at < sample.ties.size => sample.ties.remove(at)
    1 if at < sample.ties.size => sample.ties.push(sample.ties[at])
    2 if at < sample.ties.size => sample.ties[at].verb = verb
    else => sample.ties.push(Tie { source: rng.below(size), verb, target: rng.below(size) })
  }
}

fn change_a_record(edit sample: Museum, edit rng: random.Rng) {
  record = rng.below(sample.is_permanent.size)
  sample.is_permanent[record] = not sample.is_permanent[record]
}

// Returns the lines of the graph that's saved, or none if the plan is turned down.
fn Approval.lines_left(self) -> List<Text>? {
  saved = graph_after_apply(@today.file(), @plan) catch e {
    expect e is Stale(_) | saved_plan.BadPlan(:was_refused)
    return none
  }

  saved.utf8_lossy().lines().map(line => copy line)
}

fn Approval.has_same_outcome(self) -> Bool {
  not @planned.is_refused()
    and not @today.is_refused()
    and @today.losses() == @planned.losses()
    and @today.stranded() == @planned.stranded()
}

test "a survivor loses no owning or sharing link unseen, and no other link stops a plan" {
  set_time_limit(120s)
  var cut = 0, stopped = 0
  for seed in 0..3000 {
    approval = Approval.random(seed, change_a_link)
    gone = approval.today.losses()
    holds =
      approval.today.ties.filter(tie => tie.verb is "owns" | "shares" and not gone.has(tie.source))

    if approval.lines_left() is some(left) {
      for tie in holds.filter(tie => not left.has(line_of(tie))) {
        expect approval.plan.lines().has("unlink {line_of(tie)}")
        cut += 1
      }
    } else if approval.has_same_outcome() {
      expect holds.any(tie => {
        gone.has(tie.target) and not approval.plan.lines().has("unlink {line_of(tie)}")
      })

      stopped += 1
    }
  }

  expect cut > 100 and stopped > 100
}

fn line_of(tie: Tie) -> Text { "r{tie.source} {tie.verb} r{tie.target}" }

test "no permanent record goes unseen, and no other change of permanence stops a plan" {
  set_time_limit(120s)
  var removed = 0, stopped = 0
  for seed in 0..3000 {
    approval = Approval.random(seed, change_a_record)
    Approval { plan, planned, today } = approval
    if approval.lines_left() is some(left) {
      for record, is_permanent in today.is_permanent {
        if not is_permanent or left.has("permanent r{record}") { continue }
        expect plan.lines().has("remove r{record} (requested, permanent)")
        removed += 1
      }
    } else if approval.has_same_outcome() {
      expect today.named.any(id => today.is_permanent[id] and not planned.is_permanent[id])
      stopped += 1
    }
  }

  expect removed > 100 and stopped > 100
}
