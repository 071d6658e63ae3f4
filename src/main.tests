// These tests run the real main on a simulated machine.
import sim
import tasks
import server/scenarios {
  CommandResult, check_all_or_nothing, check_concurrent, main_host, read_file, read_file_bytes,
  run_command, write_file,
}
import ./model { Museum }
import ./plain { Options }
import ./machine { complaint, link_to, refusal, with_files, with_graph, with_museum }
import ./samples { museum, nile_plan, photo_graph, photo_plan, year_graph, year_plan }
import ./quick_apply { graph_after_apply }
import ./untidy { UntidyFile, damaged }

test "a plan gives a reason for each loss" with scenarios {
  with_museum(() => {
    expect run_command("plan museum nile-1998") == CommandResult { stdout: nile_plan }
  })
}

test "each number in the total has commas, though an earlier plan's needn't" with scenarios {
  with_museum(() => {
    lines = List.filled_by(1000, at => "record r{at}\nshow owns r{at}\nhall mentions r{at}\n")
    write_file("large", "permanent hall\nrecord show\n" + lines.join(""))
    plan = run_command("plan large show").stdout
    expect plan.lines().last()
      == "total: remove 1,001 of 1,002 records, and cut 1,000 links from those that stay"

    write_file("saved", plan.replace("1,001", "1001"))
    expect run_command("apply large saved") == CommandResult {}
    expect read_file("large") == "permanent hall\n"
  })
}

test "a refused plan shows what's in the way" with scenarios {
  with_museum(() => {
    expect run_command("plan museum silk-road-2004") == CommandResult {
      exit_code: 1,
      stdout: """
        remove silk-road-2004 (requested)
        remove robe-loan-note (owned by silk-road-2004)
        refused: loan-register stays, and protects robe-loan-note

        """,
      stderr: "goes-with: the plan is refused\n",
    }

    expect run_command("plan museum silk-road-2004 loan-register").exit_code == 0

    write_file("small", "record a\npermanent b\na owns b")
    expect run_command("plan small a").stdout.lines().last()
      == "refused: b is permanent, and wasn't requested"
  })
}

test "a mistake in the command or the graph exits with 2" with scenarios {
  with_museum(() => {
    write_file("bad", "record a\na owns b\n")
    expect run_command("plan bad a") == complaint(2, "bad: line 2: b is never declared as a record")
    expect run_command("plan museum nile") == complaint(2, "museum has no record nile")
    expect run_command("plan missing a") == complaint(2, "missing: no such file or folder")
    expect run_command("plan museum").exit_code == 2
    expect run_command("--help").stdout.contains("usage")
  })
}

test "applying a plan leaves every other line exactly as it was" with scenarios {
  with_museum(() => {
    write_file(
      "small",
      "\u{feff}record a # goes\r\n# stays\r\n\r\nb mentions a\r\n\trecord b # too",
    )
    write_file("saved", run_command("plan small a").stdout.replace("\n", "\r\n"))
    expect run_command("apply small saved") == CommandResult {}
    expect read_file("small") == "\u{feff}# stays\r\n\r\n\trecord b # too"
  })
}

test "planning and applying leaves the graph that the model says" {
  for seed in 0..2000 {
    sample = Museum.random(seed, 12)
    graph = graph_file.parse(sample.file())
    plan = Plan(graph, Request { records: sample.requested.map(record => u32(record)) })
    var plan_text = ""
    plan_file.write(graph, plan, Picks.empty(), bytes => plan_text.add(bytes.utf8_lossy()))
    if sample.is_refused() {
      expect graph_after_apply(sample.file(), plan_text) fails BadPlan.was_refused
    } else {
      expect graph_after_apply(sample.file(), plan_text)
        == sample.file(without: sample.losses()).bytes
    }
  }
}

table Change    | lines: Str                       | complaint: Str {
  new_label     | "record new\nnile-1998 owns new" | "it doesn't list new, which would go too"
  new_sharer    | "gold-2026 shares barge-photo"   | "it lists barge-photo, which would stay"
  new_protector | "gold-2026 protects nile-label"  | "it would now be refused"
}

test "a plan that the graph has outgrown changes nothing" with scenarios {
  change = each(Change.all)
  with_museum(() => {
    write_file("museum", museum + change.lines)
    expect run_command("apply museum nile")
      == complaint(1, "nile is out of date: {change.complaint}")
    expect read_file("museum") == museum + change.lines
  })
}

test "a plan outlasts changes that don't alter its losses, but applies only once" with scenarios {
  with_museum(() => {
    write_file("museum", "record new\nnew mentions nile-label\n{museum}")
    expect run_command("apply museum nile") == CommandResult {}
    expect (try read_file("museum")).starts_with("record new\n# A small museum")
    expect run_command("apply museum nile")
      == complaint(1, "nile is out of date: it lists nile-1998, which isn't in the graph")
  })
}

test "a refused, cut or edited plan changes nothing" with scenarios {
  with_museum(() => {
    refused = run_command("plan museum silk-road-2004").stdout
    for (text, exit_code, message) in [
      (refused, 1, "saved: this plan was refused"),
      (refused.replace("refused:", "total:"), 1, "saved is out of date: it would now be refused"),
      (
        "remove gold-2026 (owned by nile-1998)\n" + nile_plan,
        1,
        "saved is out of date: it lists gold-2026, which would stay",
      ),
      (
        "remove nile-label (requested)\n",
        2,
        "saved: this isn't a whole plan, since it doesn't end with a total",
      ),
      (nile_plan + nile_plan, 2, "saved: line 8: this isn't a line of a plan"),
      (museum + "", 2, "saved: line 1: this isn't a line of a plan"),
    ] {
      write_file("saved", text)
      expect run_command("apply museum saved") == complaint(u8(exit_code), message)
      expect read_file("museum") == museum
    }

    expect run_command("apply missing nile") == complaint(2, "missing: no such file or folder")
    expect read_file("missing") is none
  })
}

test "a plan that's cut short is only accepted if the cut is in its total" with scenarios {
  set_time_limit(120s)
  with_museum(() => {
    (losses, _) = nile_plan.cut_text("total:")
    applied = plain.apply(museum, nile_plan).utf8_lossy()
    for size in 0..nile_plan.size {
      write_file("nile", nile_plan[..size])
      write_file("museum", museum)
      exit_code = run_command("apply museum nile").exit_code
      expect (exit_code, try read_file("museum"))
        == if size < losses.size + "total:".size { (2, copy museum) } else { (0, applied) }
    }
  })
}

test "whatever fails, the graph is the old one or the new one" with scenarios {
  path = each("museum", "link")
  with_museum(() => {
    link_to("museum")
    check_all_or_nothing("apply {path} nile", reads: ["plan museum collection"])
  })
}

test "two commands at once act as if one ran after the other" with scenarios {
  other = each(
    "apply museum nile",
    "apply museum gold",
    "apply museum robe",
    "apply link robe",
    "plan museum gold-2026",
  )
  with_museum(() => {
    link_to("museum")
    write_file("gold", run_command("plan museum gold-2026").stdout)
    write_file("robe", run_command("plan museum robe-loan-note loan-register").stdout)
    check_concurrent("apply museum nile", other)
  })
}

test "the same lines stay, wherever the file's pieces are cut" {
  set_time_limit(120s)
  (piece_size, keeps) = (each(2, 50, 700), each(false, true))
  for seed in 0..150 {
    sample = UntidyFile.random(seed, if piece_size < 700 { 6 } else { 60 })
    plan_text =
      plain.plan(sample.contents, sample.requested, if keeps { sample.options } else { Options {} })
    expected = plain.apply(sample.contents, plan_text) catch _ { continue }
    expect graph_after_apply(sample.contents, plan_text, piece_size) == expected
  }
}

test "a plan that removes nothing, or isn't UTF-8, changes nothing" with scenarios {
  with_museum(() => {
    write_file("empty", "total: nothing")
    write_file("garbled", concat([nile_plan, [0xff]]))
    expect run_command("apply museum empty") == CommandResult {}
    expect run_command("apply missing garbled") == complaint(2, "garbled: it isn't UTF-8 text")
    expect read_file("museum") == museum
  })
}

// Keeping records

const loan_graph = """
  permanent collection
  permanent register
  record silk
  record photo
  record note
  record valuation
  record draft
  record proof
  record map
  collection shares silk
  collection shares map
  silk owns note
  note owns valuation
  silk shares photo
  silk owns map
  silk owns draft
  draft owns proof
  draft protects proof
  proof protects draft
  draft protects note
  register protects note
  collection protects note
  valuation protects photo
  register protects map

  """

test "the example of keeping prints what README.md shows" with scenarios {
  with_museum(() => {
    options = "--keep barge-photo --keep-protected --under collection"
    expect run_command("plan museum nile-1998 silk-road-2004 {options}").stdout == """
      remove nile-1998 (requested)
      remove silk-road-2004 (requested)
      remove nile-label (owned by nile-1998)
      keep barge-photo (requested)
      keep robe-loan-note (protected by loan-register)
      unlink collection shares nile-1998
      unlink collection shares silk-road-2004
      unlink gold-2026 mentions nile-1998
      link collection shares barge-photo
      link collection shares robe-loan-note
      total: remove 3 of 10 records, and cut 3 links from those that stay

      """
  })
}

test "a kept record gets a link from its new home" with scenarios {
  with_graph(photo_graph, () => {
    expect run_command("plan graph nile --keep photo --under archive")
      == CommandResult { stdout: photo_plan }
  })
}

test "a home has to be given, to stay, and to be in reach by the old links" with scenarios {
  home = each("", "--under nile", "--under label", "--under negative", "--under photo")
  with_graph(photo_graph, () => {
    expect run_command("plan graph nile --keep photo {home}") == refusal("""
      remove nile (requested)
      remove label (owned by nile)
      remove caption (owned by label)
      keep photo (requested)
      refused: photo is kept, but would be out of reach

      """)
  })
}

test "a kept record that stays in reach needs no home, and a home alone changes nothing"
    with scenarios {
  home = each("", "--under archive", "--under nile")
  with_graph(photo_graph, () => {
    usual = run_command("plan graph nile").stdout
    expect run_command("plan graph nile {home}") == CommandResult { stdout: usual }
    expect run_command("plan graph nile --keep archive {home}")
      == CommandResult { stdout: usual.replace("unlink", "keep archive (requested)\nunlink") }
  })
}

test "a refused plan lists each kept record once, and ends with the homeless" with scenarios {
  with_graph(loan_graph.replace("silk shares photo", "proof shares photo"), () => {
    expect run_command("plan graph silk --keep map --keep note --keep note") == refusal("""
      remove silk (requested)
      remove draft (owned by silk)
      remove proof (owned by draft)
      remove photo (shared by proof, and out of reach)
      keep note (requested)
      keep map (requested)
      refused: valuation stays, and protects photo
      refused: note is kept, but would be out of reach

      """)
  })
}

test "an unknown name, or a record that's both requested and kept, exits with 2" with scenarios {
  with_graph(photo_graph, () => {
    expect run_command("plan graph nile photo --keep photo --under archive")
      == complaint(2, "photo can't be both requested and kept")
    for options in ["--keep=-x", "--under=-x", "--keep photo --under=-x"] {
      expect run_command("plan graph nile {options}") == complaint(2, "graph has no record -x")
    }
  })
}

test "what survivors protect is kept, but not records that only protect each other" with scenarios {
  with_graph(loan_graph, () => {
    expect run_command("plan graph silk --keep-protected --keep map --under register")
      == CommandResult {
        stdout: """
          remove silk (requested)
          remove draft (owned by silk)
          remove proof (owned by draft)
          keep photo (protected by valuation)
          keep note (protected by register)
          keep map (requested)
          unlink collection shares silk
          link register shares photo
          link register shares note
          total: remove 3 of 9 records, and cut 1 link from those that stay

          """,
      }
  })
}

test "a requested record isn't kept, so a protector that was saved refuses the plan"
    with scenarios {
  with_graph(loan_graph + "valuation protects silk\n", () => {
    expect run_command("plan graph silk --under register --keep-protected") == refusal("""
      remove silk (requested)
      remove draft (owned by silk)
      remove proof (owned by draft)
      keep photo (protected by valuation)
      keep note (protected by register)
      keep map (protected by register)
      refused: valuation stays, and protects silk

      """)
  })
}

test "a protected record is kept and linked, even if another kept one holds it" with scenarios {
  graph = "permanent a\nrecord x\nrecord note\nrecord page\nx owns note\nnote owns page\n"
  with_graph(graph + "a protects note\nnote protects page\n", () => {
    expect run_command("plan graph x --keep-protected --under a").stdout == """
      remove x (requested)
      keep note (protected by a)
      keep page (protected by note)
      link a shares note
      link a shares page
      total: remove 1 of 4 records, and cut 0 links from those that stay

      """
  })
}

const photo_rehoused = """
  permanent collection
  record archive
  record photo
  record negative
  record scan
  collection owns archive
  photo owns negative
  negative shares scan
  archive shares photo

  """

test "applying adds the new links on lines of their own, and later plans follow them"
    with scenarios {
  path = each("graph", "link")
  graph = each(photo_graph + "", photo_graph.trim_end() + "", photo_graph + "nile mentions scan")
  with_graph(graph, () => {
    link_to("graph")
    write_file("saved", photo_plan)
    expect run_command("apply {path} saved") == CommandResult {}
    expect read_file("graph") == photo_rehoused
    expect run_command("plan graph archive") == CommandResult {
      stdout: """
        remove archive (requested)
        remove photo (shared by archive, and out of reach)
        remove negative (owned by photo)
        remove scan (shared by negative, and out of reach)
        unlink collection owns archive
        total: remove 4 of 5 records, and cut 1 link from those that stay

        """,
    }
  })
}

test "a graph is saved even if the new links are as long as the lines that go" with scenarios {
  path = each("graph", "link")
  (before, after) = ("permanent a\nrecord b\nrecord xyz\n", "permanent a\nrecord b\na shares b\n")
  expect before.size == after.size
  with_graph(before, () => {
    link_to("graph")
    write_file("saved", run_command("plan graph xyz --keep b --under a").stdout)
    expect run_command("apply {path} saved") == CommandResult {} and read_file("graph") == after
  })
}

test "the last line that stays has one newline, however many pieces go after it" with scenarios {
  goners = "x mentions b\n".repeat(50_000)
  with_graph("permanent a\nrecord b\nrecord x\n{goners}", () => {
    write_file("saved", run_command("plan graph x --keep b --under a").stdout)
    expect run_command("apply graph saved") == CommandResult {}
    expect read_file("graph") == "permanent a\nrecord b\na shares b\n"
  })
}

test "links are added in the plan's order, though the graph's has changed" with scenarios {
  with_graph("permanent a\nrecord long\nrecord b\nrecord x\n", () => {
    write_file("saved", run_command("plan graph x --keep b --keep long --under a").stdout)
    write_file("graph", "permanent a\nrecord b\nrecord long\nrecord x\n")
    expect run_command("apply graph saved") == CommandResult {}
    expect read_file("graph") == "permanent a\nrecord b\nrecord long\na shares long\na shares b\n"
  })
}

test "a plan whose kept records or home have changed is out of date" with scenarios {
  (before, after, why) = each(
    ("collection owns", "collection mentions", "it would now be refused"),
    ("label shares scan", "archive owns photo", "its new links would now be different"),
    ("label shares scan", "label owns archive", "it doesn't list archive, which would go too"),
    ("archive", "store", "it lists archive, which isn't in the graph"),
    ("photo", "image", "it lists photo, which isn't in the graph"),
  )

  graph = photo_graph.replace(before, after)
  with_graph(graph, () => {
    write_file("saved", photo_plan)
    expect run_command("apply graph saved") == complaint(1, "saved is out of date: {why}")
    expect read_file("graph") == graph
  })
}

test "a plan whose keep or link lines were edited changes nothing" with scenarios {
  (link, stale) = ("link archive shares photo\n", "saved is out of date:")
  other_links = complaint(1, "{stale} its new links would now be different")
  with_graph(photo_graph, () => {
    for (before, after, expected) in [
      (link, "", complaint(1, "{stale} it would now be refused")),
      (link, "{link}{link}", other_links),
      (link, "{link}link collection shares photo\n", other_links),
      (link, "{link}link archive shares scan\n", other_links),
      (link, "{link}link archive shares label\n", other_links),
      (link, "{link}keep scan (requested)\n", other_links),
      ("shares photo", "owns photo", complaint(2, "saved: line 7: this isn't a line of a plan")),
      (
        "keep photo",
        "unlink photo",
        complaint(1, "{stale} it doesn't list photo, which would go too"),
      ),
      ("keep photo", "keep nile", complaint(2, "saved: nile can't be both requested and kept")),
    ] {
      write_file("saved", photo_plan.replace(before, after))
      expect run_command("apply graph saved") == expected and read_file("graph") == photo_graph
    }
  })
}

test "whatever fails, the removals and the new links come together" with scenarios {
  with_graph(photo_graph, () => {
    write_file("saved", photo_plan)
    check_all_or_nothing("apply graph saved", reads: ["plan graph archive"])
  })
}

test "a home that's deleted at the same time goes before the new link or after it" with scenarios {
  with_graph(photo_graph, () => {
    write_file("saved", photo_plan)
    write_file("home", run_command("plan graph archive").stdout)
    check_concurrent("apply graph saved", "apply graph home")
  })
}

test "in the graph that apply saves, kept records are in reach and protected ones are there" {
  set_time_limit(120s)
  var rehoused = 0
  for seed in 0..3000 {
    sample = Museum.random(seed, 12).well_protected(seed).keeping_some(seed)
    plan_text = plain.plan(sample.file(), sample.requested.map(record => "r{record}"), Options {
      keep: sample.kept.map(record => "r{record}"),
      keep_protected: true,
      under: sample.home.map(record => "r{record}"),
    })

    if plan_text.contains("refused:") { continue }
    rehoused += Int(plan_text.contains("\nlink "))

    // Reading it would fail if a link dangled.
    saved = plain.parse(graph_after_apply(sample.file(), plan_text))
    reached = saved.reached_from(saved.permanent.keys(), Map())
    for line in plan_text.lines() {
      if line.words().list() is ["keep", name, ..] { expect reached.has(try saved.ids.get(name)) }
    }

    for tie in sample.ties {
      if tie.verb == "protects" and saved.ids.has("r{tie.source}") {
        expect saved.ids.has("r{tie.target}")
      }
    }
  }

  expect rehoused > 100
}

// Picking records by a pattern

const archive_graph = """
  permanent register
  permanent collection
  record archive
  record EXH-2012-1
  record EXH-2012-2
  record EXH-2012-1/label
  record EXH-2012-1/loan
  record EXH-2012-2/label
  collection owns archive
  collection owns EXH-2012-1
  collection owns EXH-2012-2
  EXH-2012-1 owns EXH-2012-1/label
  EXH-2012-1 owns EXH-2012-1/loan
  EXH-2012-2 owns EXH-2012-2/label
  register protects EXH-2012-1/loan

  """

test "the records that fit a pattern go, in the order of their declarations" with scenarios {
  with_graph(year_graph, () => {
    expect run_command("plan graph --match '*-1998'") == CommandResult { stdout: year_plan }
  })
}

test "a picked record is listed once, with its first pattern, unless it's requested"
    with scenarios {
  graph = """
    permanent collection
    record nile-label
    record nile
    record nile/map
    record old-nile
    record silk-label
    record nile-2004
    record gold
    collection shares nile
    collection shares gold
    collection shares old-nile
    nile owns nile-label
    nile owns nile/map
    gold owns silk-label

    """

  with_graph(graph, () => {
    expect run_command("plan graph nile-2004 --match '*-label' --match 'nile*'") == CommandResult {
      stdout: """
        remove nile-2004 (requested)
        remove nile-label (matches *-label)
        remove nile (matches nile*)
        remove silk-label (matches *-label)
        remove nile/map (owned by nile)
        unlink collection shares nile
        unlink gold owns silk-label
        total: remove 5 of 8 records, and cut 2 links from those that stay

        """,
    }
  })
}

test "a pattern fits the whole name byte for byte, and only its stars are special" with scenarios {
  graph = """
    permanent collection
    record OBJ.1?.tif.tif
    record OBJ.12.tif
    record OBJx1?.tif
    record obj.1?.tif
    record OBJ.1?.tiff
    record OBJ.1?/a.tif
    record OBJ.1?.tif
    record 展/é.jpg
    record 展/é/a.jpg
    collection shares OBJ.1?.tif

    """

  with_graph(graph, () => {
    expect run_command("plan graph --match 'OBJ.1?*.tif' --match '*/*.jpg'") == CommandResult {
      stdout: """
        remove OBJ.1?.tif.tif (matches OBJ.1?*.tif)
        remove OBJ.1?.tif (matches OBJ.1?*.tif)
        remove 展/é.jpg (matches */*.jpg)
        unlink collection shares OBJ.1?.tif
        total: remove 3 of 10 records, and cut 1 link from those that stay

        """,
    }
  })
}

test "a year can go but for one exhibition" with scenarios {
  with_graph(archive_graph, () => {
    options = "--keep EXH-2012-2 --keep-protected --under archive"
    expect run_command("plan graph --match 'EXH-2012-*' {options}") == CommandResult {
      stdout: """
        remove EXH-2012-1 (matches EXH-2012-*)
        remove EXH-2012-1/label (owned by EXH-2012-1)
        keep EXH-2012-2 (requested)
        keep EXH-2012-1/loan (protected by register)
        unlink collection owns EXH-2012-1
        link archive shares EXH-2012-1/loan
        total: remove 2 of 8 records, and cut 1 link from those that stay

        """,
    }
  })
}

test "a picked record isn't kept for being protected" with scenarios {
  with_graph(archive_graph, () => {
    expect run_command("plan graph --match 'EXH-2012-1/*' --keep-protected --under archive")
      == refusal("""
        remove EXH-2012-1/label (matches EXH-2012-1/*)
        remove EXH-2012-1/loan (matches EXH-2012-1/*)
        refused: register stays, and protects EXH-2012-1/loan

        """)
  })
}

test "a pattern that fits no record, or giving no record or pattern, exits with 2" with scenarios {
  with_graph(year_graph, () => {
    expect run_command("plan graph gold-2026 --match '*-1998' --match '*label'")
      == complaint(2, "graph has no record that fits *label")
    expect run_command("plan graph '--match=-*'")
      == complaint(2, "graph has no record that fits -*")
    for command in ["plan graph", "plan graph --keep gold-2026", "plan missing"] {
      expect run_command(command) == complaint(2, "RECORDS: name at least one record (see --help)")
    }
  })
}

test "a permanent record that fits a pattern has to be named or kept" with scenarios {
  with_graph("permanent hall\nrecord hat\n", () => {
    expect run_command("plan graph --match 'h*'") == refusal("""
      remove hall (matches h*)
      remove hat (matches h*)
      refused: hall is permanent, and wasn't requested

      """)
    expect run_command("plan graph --match 'h*' hall").exit_code == 0
    expect run_command("plan graph --match 'h*' --keep hall").exit_code == 0
  })
}

test "apply leaves a record that has come to fit the pattern since" with scenarios {
  with_graph(year_graph + "record jade-1998\ncollection shares jade-1998\n", () => {
    write_file("saved", year_plan)
    expect run_command("apply graph saved") == CommandResult {}
    expect run_command("plan graph --match '*-1998'") == CommandResult {
      stdout: """
        remove jade-1998 (matches *-1998)
        unlink collection shares jade-1998
        total: remove 1 of 4 records, and cut 1 link from those that stay

        """,
    }
  })
}

test "a plan with picked records goes out of date as any other does" with scenarios {
  (before, after, why) = each(
    ("record silk", "permanent silk", "it would now be refused"),
    ("gold-2026 mentions", "gold-2026 protects", "it would now be refused"),
    ("silk-1998", "jade-1998", "it lists silk-1998, which isn't in the graph"),
    (
      "record gold",
      "record jade-1998\nsilk-1998 owns jade-1998\nrecord gold",
      "it doesn't list jade-1998, which would go too",
    ),
  )

  graph = year_graph.replace(before, after)
  with_graph(graph, () => {
    write_file("saved", year_plan)
    expect run_command("apply graph saved") == complaint(1, "saved is out of date: {why}")
    expect read_file("graph") == graph
  })
}

test "a plan that's edited to keep a picked record changes nothing" with scenarios {
  with_graph(year_graph, () => {
    write_file("saved", "keep silk-1998 (requested)\n" + year_plan)
    expect run_command("apply graph saved")
      == complaint(2, "saved: silk-1998 can't be both requested and kept")
    expect read_file("graph") == year_graph
  })
}

test "a plan that keeps all that fits removes nothing, but still adds its links" with scenarios {
  with_graph("permanent a\nrecord b\n", () => {
    plan = run_command("plan graph --match 'b*' --keep b --under a").stdout
    expect plan == """
      keep b (requested)
      link a shares b
      total: remove 0 of 2 records, and cut 0 links from those that stay

      """

    write_file("saved", plan)
    expect run_command("apply graph saved") == CommandResult {}
    expect read_file("graph") == "permanent a\nrecord b\na shares b\n"
  })
}

test "the example of picking prints what README.md shows" with scenarios {
  with_museum(() => {
    expect run_command("plan museum --match 'nile-*'").stdout
      == nile_plan
        .replace("(requested)", "(matches nile-*)")
        .replace("(owned by nile-1998)", "(matches nile-*)")
  })
}

// Cutting only what was approved

const gold_graph = """
  permanent collection
  record nile
  record gold
  record photo
  record draft
  collection shares nile
  collection shares gold
  nile owns photo

  """

const approved_plan = """
  remove nile (requested)
  remove photo (owned by nile)
  unlink collection shares nile
  total: remove 2 of 5 records, and cut 1 link from those that stay

  """

const without_nile = "permanent collection\nrecord gold\nrecord draft\ncollection shares gold\n"

fn approved_with(unlinks: Str) -> Text { approved_plan.replace("total:", "{unlinks}total:") }

test "a survivor's owning or sharing link that the plan doesn't list puts it out of date"
    with scenarios {
  (links, unlinks, unlisted) = each(
    ("gold owns photo\n", "", "gold owns photo"),
    (
      "gold shares photo\ndraft shares photo\n",
      "unlink gold shares photo\nunlink draft owns photo\n",
      "draft shares photo",
    ),
    ("gold owns photo\n", "unlink photo owns gold\nunlink gold owns nile\n", "gold owns photo"),
    ("gold owns photo\n", "unlink gold owns\nunlink gold owns photo too\n", "gold owns photo"),
  )

  with_graph(gold_graph + links, () => {
    write_file("saved", approved_with(unlinks))
    expect run_command("apply graph saved")
      == complaint(1, "saved is out of date: it doesn't list `{unlisted}`, which would be cut")
    expect read_file("graph") == gold_graph + links
  })
}

test "a plan outlasts listed links that move, go or repeat, new mentions, and a loss's new links"
    with scenarios {
  links = "gold shares photo\ndraft mentions nile\nphoto shares nile\nphoto shares gold\n"
  unlinks = "unlink gold shares photo\nunlink draft owns photo\nunlink deleted owns photo\n"
  with_graph("gold shares photo\n{gold_graph}{links}", () => {
    write_file("saved", approved_with(unlinks))
    expect run_command("apply graph saved") == CommandResult {}
    expect read_file("graph") == without_nile
  })
}

// Removing a permanent record only if that was approved

test "a named permanent record is shown as permanent, even in a refused plan" with scenarios {
  graph = "permanent collection\nrecord gold\nrecord draft\ncollection shares gold\n"
  losses = "remove gold (requested)\nremove collection (requested, permanent)\n"
  with_graph(graph, () => {
    expect run_command("plan graph gold collection") == CommandResult {
      stdout: "{losses}total: remove 2 of 3 records, and cut 0 links from those that stay\n",
    }

    expect run_command("plan graph --match '*'") == refusal("""
      remove collection (matches *)
      remove gold (matches *)
      remove draft (matches *)
      refused: collection is permanent, and wasn't requested

      """)

    write_file("graph", graph + "draft protects gold\n")
    expect run_command("plan graph gold collection --match 'c*'")
      == refusal("{losses}refused: draft stays, and protects gold\n")
  })
}

test "a requested record that has become permanent puts a plan out of date" with scenarios {
  graph = gold_graph.replace("record nile", "permanent nile")
  with_graph(graph, () => {
    for plan in [approved_plan + "", "remove nile (requested, permanent)\n" + approved_plan] {
      write_file("saved", plan)
      expect run_command("apply graph saved")
        == complaint(1, "saved is out of date: it doesn't say that nile is permanent")
      expect read_file("graph") == graph
    }
  })
}

test "a record that's shown as permanent goes, whether or not it still is" with scenarios {
  with_graph(gold_graph.replace("record nile", each("permanent nile", "record nile")), () => {
    write_file("saved", approved_plan.replace("(requested)", "(requested, permanent)"))
    expect run_command("apply graph saved") == CommandResult {}
    expect read_file("graph") == without_nile
  })
}

// Carriage returns in comments

test "a statement that's hidden in a comment by a lone CR is a mistake" with scenarios {
  graph = "permanent register\nrecord note\nregister shares note\n# loans\rregister protects note\n"
  with_graph(graph, () => {
    write_file("saved", "remove note (requested)\nunlink register shares note\ntotal: remove 1\n")
    expect run_command(each("plan graph note", "apply graph saved")) == complaint(
      2,
      "graph: line 4: a comment goes on after a carriage return, but only LF ends a line",
    )
    expect read_file("graph") == graph
  })
}

test "a comment may end with CRs and spaces" with scenarios {
  graph = gold_graph
    .replace("record nile", "permanent nile")
    .replace("record photo", "record photo # 1998\r \r")
  with_graph(graph, () => {
    write_file("saved", approved_plan.replace("(requested)", "(requested, permanent)"))
    expect run_command("apply graph saved") == CommandResult {}
    expect read_file("graph") == without_nile
  })
}
