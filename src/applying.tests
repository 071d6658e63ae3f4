// What `apply` saves. The plans that it turns down are in staleness.tests, and files that change
// during a run are in meddling.tests.
import server/scenarios {
  CommandResult, check_all_or_nothing, check_concurrent, read_file, run_command, write_file,
}
import ./machine { complaint, link_to, with_graph, with_museum }
import ./model { Museum }
import ./plain { Options }
import ./plan { Plan }
import ./quick_apply { graph_after_apply }
import ./request { Request }
import ./samples { photo_graph, photo_plan, plain_plan_for, year_graph, year_plan }
import ./saved_plan { BadPlan }
import ./untidy { UntidyFile }

// The lines that stay

test "applying a plan leaves every other line exactly as it was" with scenarios {
  with_museum(() => {
    write_file(
      "small",
      "\u{feff}record a # goes\r\n# stays\r\n\r\nb mentions a\r\n\trecord b # too",
    )
    write_file("saved", run_command("plan small a").stdout.replace("\n", "\r\n"))
    expect run_command("apply small saved") == CommandResult {}
    expect read_file("small") == "\u{feff}# stays\r\n\r\n\trecord b # too"
  })
}

test "planning and applying leaves the graph that the model says" {
  for seed in 0..2000 {
    sample = Museum.random(seed, 12)
    graph = graph_file.parse(sample.file())
    request = Request { named: sample.named.map(record => u32(record)) }
    plan = Plan(graph, request)
    var plan_text = ""
    plan_file.write(graph, request, plan, bytes => plan_text.add(bytes.utf8_lossy()))
    if sample.is_refused() {
      expect graph_after_apply(sample.file(), plan_text) fails BadPlan.was_refused
    } else {
      expect graph_after_apply(sample.file(), plan_text)
        == sample.file(without: sample.losses()).bytes
    }
  }
}

test "the same lines stay, wherever the file's pieces are cut" {
  set_time_limit(120s)
  (piece_size, keeps) = (each(2, 50, 700), each(false, true))
  for seed in 0..150 {
    sample = UntidyFile.random(seed, if piece_size < 700 { 6 } else { 60 })
    plan_text =
      plain.plan(sample.contents, sample.named, if keeps { sample.options } else { Options {} })
    expected = plain.apply(sample.contents, plan_text) catch _ { continue }
    expect graph_after_apply(sample.contents, plan_text, piece_size) == expected
  }
}

test "apply leaves a record that has come to fit the pattern since" with scenarios {
  with_graph(year_graph + "record jade-1998\ncollection shares jade-1998\n", () => {
    write_file("saved", year_plan)
    expect run_command("apply graph saved") == CommandResult {}
    expect run_command("plan graph --match '*-1998'") == CommandResult {
      stdout: """
        remove jade-1998 (matches *-1998)
        unlink collection shares jade-1998
        total: remove 1 of 4 records, and cut 1 link from those that stay

        """,
    }
  })
}

// The new links

const photo_rehoused = """
  permanent collection
  record archive
  record photo
  record negative
  record scan
  collection owns archive
  photo owns negative
  negative shares scan
  archive shares photo

  """

test "applying adds the new links on lines of their own, and later plans follow them"
    with scenarios {
  path = each("graph", "link")
  graph = each(photo_graph + "", photo_graph.trim_end() + "", photo_graph + "nile mentions scan")
  with_graph(graph, () => {
    link_to("graph")
    write_file("saved", photo_plan)
    expect run_command("apply {path} saved") == CommandResult {}
    expect read_file("graph") == photo_rehoused
    expect run_command("plan graph archive") == CommandResult {
      stdout: """
        remove archive (requested)
        remove photo (shared by archive, and out of reach)
        remove negative (owned by photo)
        remove scan (shared by negative, and out of reach)
        unlink collection owns archive
        total: remove 4 of 5 records, and cut 1 link from those that stay

        """,
    }
  })
}

test "a new link ends with LF in a file that uses CR LF, and is added only once" with scenarios {
  (kept, last) = ("# Photographs\r\n\trecord photo\r\n", "permanent collection")
  plan = """
    remove nile (requested)
    keep photo (requested)

    link collection shares photo
    total: remove 1 of 3 records, and cut 0 links from those that stay

    """

  with_graph("\u{feff}record nile # 1998\r\n{kept}nile owns photo\r\n{last}", () => {
    write_file("saved", plan.replace("\n", "\r\n"))
    saved = "\u{feff}{kept}{last}\ncollection shares photo\n"
    expect run_command("apply graph saved") == CommandResult {} and read_file("graph") == saved
    expect run_command("apply graph saved")
      == complaint(1, "saved is out of date: it lists nile, which isn't in the graph")
    expect read_file("graph") == saved
  })
}

test "a graph is saved even if the new links are as long as the lines that go" with scenarios {
  path = each("graph", "link")
  (before, after) = ("permanent a\nrecord b\nrecord xyz\n", "permanent a\nrecord b\na shares b\n")
  expect before.size == after.size
  with_graph(before, () => {
    link_to("graph")
    write_file("saved", run_command("plan graph xyz --keep b --under a").stdout)
    expect run_command("apply {path} saved") == CommandResult {} and read_file("graph") == after
  })
}

test "the last line that stays has one newline, however many pieces go after it" with scenarios {
  goners = "x mentions b\n".repeat(50_000)
  with_graph("permanent a\nrecord b\nrecord x\n{goners}", () => {
    write_file("saved", run_command("plan graph x --keep b --under a").stdout)
    expect run_command("apply graph saved") == CommandResult {}
    expect read_file("graph") == "permanent a\nrecord b\na shares b\n"
  })
}

test "links are added in the plan's order, though the graph's has changed" with scenarios {
  with_graph("permanent a\nrecord long\nrecord b\nrecord x\n", () => {
    write_file("saved", run_command("plan graph x --keep b --keep long --under a").stdout)
    write_file("graph", "permanent a\nrecord b\nrecord long\nrecord x\n")
    expect run_command("apply graph saved") == CommandResult {}
    expect read_file("graph") == "permanent a\nrecord b\nrecord long\na shares long\na shares b\n"
  })
}

test "a plan that keeps all that fits removes nothing, but still adds its links" with scenarios {
  with_graph("permanent a\nrecord b\n", () => {
    plan = run_command("plan graph --match 'b*' --keep b --under a").stdout
    expect plan == """
      keep b (requested)
      link a shares b
      total: remove 0 of 2 records, and cut 0 links from those that stay

      """

    write_file("saved", plan)
    expect run_command("apply graph saved") == CommandResult {}
    expect read_file("graph") == "permanent a\nrecord b\na shares b\n"
  })
}

test "in the graph that apply saves, kept records are in reach and protected ones are there" {
  set_time_limit(120s)
  var rehoused = 0
  for seed in 0..3000 {
    sample = Museum.random(seed, 12).well_protected(seed).keeping_some(seed)
    plan_text = plain_plan_for(sample, keep_protected: true)
    if plan_text.contains("refused:") { continue }
    rehoused += Int(plan_text.contains("\nlink "))

    // Reading it would fail if a link dangled.
    saved = plain.parse(graph_after_apply(sample.file(), plan_text))
    reached = saved.reached_from(saved.permanent.keys(), Map())
    for line in plan_text.lines() {
      if line.words().list() is ["keep", name, ..] { expect reached.has(try saved.ids.get(name)) }
    }

    for tie in sample.ties {
      if tie.verb == "protects" and saved.ids.has("r{tie.source}") {
        expect saved.ids.has("r{tie.target}")
      }
    }
  }

  expect rehoused > 100
}

// Failures, and runs at the same time

test "whatever fails, the graph is the old one or the new one" with scenarios {
  path = each("museum", "link")
  with_museum(() => {
    link_to("museum")
    check_all_or_nothing("apply {path} nile", reads: ["plan museum collection"])
  })
}

test "whatever fails, the removals and the new links come together" with scenarios {
  with_graph(photo_graph, () => {
    write_file("saved", photo_plan)
    check_all_or_nothing("apply graph saved", reads: ["plan graph archive"])
  })
}

test "two commands at once act as if one ran after the other" with scenarios {
  other = each(
    "apply museum nile",
    "apply museum gold",
    "apply museum robe",
    "apply link robe",
    "plan museum gold-2026",
  )
  with_museum(() => {
    link_to("museum")
    write_file("gold", run_command("plan museum gold-2026").stdout)
    write_file("robe", run_command("plan museum robe-loan-note loan-register").stdout)
    check_concurrent("apply museum nile", other)
  })
}

test "a home that's deleted at the same time goes before the new link or after it" with scenarios {
  with_graph(photo_graph, () => {
    write_file("saved", photo_plan)
    write_file("home", run_command("plan graph archive").stdout)
    check_concurrent("apply graph saved", "apply graph home")
  })
}
