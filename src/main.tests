// What `plan` prints, and mistakes in a command. The tests of `apply` start in applying.tests.
import server/scenarios { CommandResult, read_file, run_command, write_file }
import ./machine { complaint, refusal, with_graph, with_museum }
import ./samples {
  nile_plan, photo_graph, photo_plan, vault_graph, vault_refusal, year_graph, year_plan,
}

// Deleting records by name

test "a plan gives a reason for each loss" with scenarios {
  with_museum(() => {
    expect run_command("plan museum nile-1998") == CommandResult { stdout: nile_plan }
  })
}

test "a record that's named twice is listed once, but a repeated link is cut twice" with scenarios {
  graph = """
    permanent collection
    record nile
    record gold
    record album
    record index
    record photo
    record mask
    record stray
    collection shares nile
    collection shares gold
    collection shares index
    nile shares album
    album owns index
    index shares photo
    photo shares photo
    stray shares photo
    album protects photo
    nile shares mask
    gold shares mask
    gold mentions photo
    gold mentions photo

    """

  with_graph(graph, () => {
    expect run_command("plan graph nile nile") == CommandResult {
      stdout: """
        remove nile (requested)
        remove album (shared by nile, and out of reach)
        remove index (owned by album)
        remove photo (shared by index, and out of reach)
        unlink collection shares nile
        unlink collection shares index
        unlink stray shares photo
        unlink gold mentions photo
        unlink gold mentions photo
        total: remove 4 of 8 records, and cut 5 links from those that stay

        """,
    }

    expect read_file("graph") == graph
  })
}

test "a name may be a keyword, or start with a dash" with scenarios {
  graph = """
    record owns -a
    -a owns owns
    -a owns -b
    owns shares no#1
    permanent record
    record -a
    record -b
    record owns
    record no#1

    """

  with_graph(graph, () => {
    expect run_command("plan graph --keep=-b --under record -- -a") == CommandResult {
      stdout: """
        remove -a (requested)
        remove owns (owned by -a)
        remove no#1 (shared by owns, and out of reach)
        keep -b (requested)
        unlink record owns -a
        link record shares -b
        total: remove 3 of 5 records, and cut 1 link from those that stay

        """,
    }

    expect read_file("graph") == graph
  })
}

test "each number in the total has commas, though an earlier plan's needn't" with scenarios {
  with_museum(() => {
    lines = List.filled_by(1000, at => "record r{at}\nshow owns r{at}\nhall mentions r{at}\n")
    write_file("large", "permanent hall\nrecord show\n" + lines.join(""))
    plan = run_command("plan large show").stdout
    expect plan.lines().last()
      == "total: remove 1,001 of 1,002 records, and cut 1,000 links from those that stay"

    write_file("saved", plan.replace("1,001", "1001"))
    expect run_command("apply large saved") == CommandResult {}
    expect read_file("large") == "permanent hall\n"
  })
}

test "a refused plan shows what's in the way" with scenarios {
  with_museum(() => {
    expect run_command("plan museum silk-road-2004") == CommandResult {
      exit_code: 1,
      stdout: """
        remove silk-road-2004 (requested)
        remove robe-loan-note (owned by silk-road-2004)
        refused: loan-register stays, and protects robe-loan-note

        """,
      stderr: "goes-with: the plan is refused\n",
    }

    expect run_command("plan museum silk-road-2004 loan-register").exit_code == 0

    write_file("small", "record a\npermanent b\na owns b")
    expect run_command("plan small a").stdout.lines().last()
      == "refused: b is permanent, and wasn't requested"
  })
}

test "a named permanent record is shown as permanent, even in a refused plan" with scenarios {
  graph = "permanent collection\nrecord gold\nrecord draft\ncollection shares gold\n"
  losses = "remove gold (requested)\nremove collection (requested, permanent)\n"
  with_graph(graph, () => {
    expect run_command("plan graph gold collection") == CommandResult {
      stdout: "{losses}total: remove 2 of 3 records, and cut 0 links from those that stay\n",
    }

    expect run_command("plan graph --match '*'") == refusal("""
      remove collection (matches *)
      remove gold (matches *)
      remove draft (matches *)
      refused: collection is permanent, and wasn't requested

      """)

    write_file("graph", graph + "draft protects gold\n")
    expect run_command("plan graph gold collection --match 'c*'")
      == refusal("{losses}refused: draft stays, and protects gold\n")
  })
}

// Picking records by a pattern

const archive_graph = """
  permanent register
  permanent collection
  record archive
  record EXH-2012-1
  record EXH-2012-2
  record EXH-2012-1/label
  record EXH-2012-1/loan
  record EXH-2012-2/label
  collection owns archive
  collection owns EXH-2012-1
  collection owns EXH-2012-2
  EXH-2012-1 owns EXH-2012-1/label
  EXH-2012-1 owns EXH-2012-1/loan
  EXH-2012-2 owns EXH-2012-2/label
  register protects EXH-2012-1/loan

  """

test "the example of picking prints what README.md shows" with scenarios {
  with_museum(() => {
    expect run_command("plan museum --match 'nile-*'").stdout
      == nile_plan
        .replace("(requested)", "(matches nile-*)")
        .replace("(owned by nile-1998)", "(matches nile-*)")
  })
}

test "the records that fit a pattern go, in the order of their declarations" with scenarios {
  with_graph(year_graph, () => {
    expect run_command("plan graph --match '*-1998'") == CommandResult { stdout: year_plan }
  })
}

test "a picked record is listed once, with its first pattern, unless it's named" with scenarios {
  graph = """
    permanent collection
    record nile-label
    record nile
    record nile/map
    record old-nile
    record silk-label
    record nile-2004
    record gold
    collection shares nile
    collection shares gold
    collection shares old-nile
    nile owns nile-label
    nile owns nile/map
    gold owns silk-label

    """

  with_graph(graph, () => {
    expect run_command("plan graph nile-2004 --match '*-label' --match 'nile*'") == CommandResult {
      stdout: """
        remove nile-2004 (requested)
        remove nile-label (matches *-label)
        remove nile (matches nile*)
        remove silk-label (matches *-label)
        remove nile/map (owned by nile)
        unlink collection shares nile
        unlink gold owns silk-label
        total: remove 5 of 8 records, and cut 2 links from those that stay

        """,
    }
  })
}

test "a pattern fits the whole name byte for byte, and only its stars are special" with scenarios {
  graph = """
    permanent collection
    record OBJ.1?.tif.tif
    record OBJ.12.tif
    record OBJx1?.tif
    record obj.1?.tif
    record OBJ.1?.tiff
    record OBJ.1?/a.tif
    record OBJ.1?.tif
    record 展/é.jpg
    record 展/é/a.jpg
    collection shares OBJ.1?.tif

    """

  with_graph(graph, () => {
    expect run_command("plan graph --match 'OBJ.1?*.tif' --match '*/*.jpg'") == CommandResult {
      stdout: """
        remove OBJ.1?.tif.tif (matches OBJ.1?*.tif)
        remove OBJ.1?.tif (matches OBJ.1?*.tif)
        remove 展/é.jpg (matches */*.jpg)
        unlink collection shares OBJ.1?.tif
        total: remove 3 of 10 records, and cut 1 link from those that stay

        """,
    }
  })
}

test "a permanent record that fits a pattern has to be named or kept" with scenarios {
  with_graph("permanent hall\nrecord hat\n", () => {
    expect run_command("plan graph --match 'h*'") == refusal("""
      remove hall (matches h*)
      remove hat (matches h*)
      refused: hall is permanent, and wasn't requested

      """)
    expect run_command("plan graph --match 'h*' hall").exit_code == 0
    expect run_command("plan graph --match 'h*' --keep hall").exit_code == 0
  })
}

test "a year can go but for one exhibition" with scenarios {
  with_graph(archive_graph, () => {
    options = "--keep EXH-2012-2 --keep-protected --under archive"
    expect run_command("plan graph --match 'EXH-2012-*' {options}") == CommandResult {
      stdout: """
        remove EXH-2012-1 (matches EXH-2012-*)
        remove EXH-2012-1/label (owned by EXH-2012-1)
        keep EXH-2012-2 (requested)
        keep EXH-2012-1/loan (protected by register)
        unlink collection owns EXH-2012-1
        link archive shares EXH-2012-1/loan
        total: remove 2 of 8 records, and cut 1 link from those that stay

        """,
    }
  })
}

test "a picked record isn't kept for being protected" with scenarios {
  with_graph(archive_graph, () => {
    expect run_command("plan graph --match 'EXH-2012-1/*' --keep-protected --under archive")
      == refusal("""
        remove EXH-2012-1/label (matches EXH-2012-1/*)
        remove EXH-2012-1/loan (matches EXH-2012-1/*)
        refused: register stays, and protects EXH-2012-1/loan

        """)
  })
}

// Keeping records

const loan_graph = """
  permanent collection
  permanent register
  record silk
  record photo
  record note
  record valuation
  record draft
  record proof
  record map
  collection shares silk
  collection shares map
  silk owns note
  note owns valuation
  silk shares photo
  silk owns map
  silk owns draft
  draft owns proof
  draft protects proof
  proof protects draft
  draft protects note
  register protects note
  collection protects note
  valuation protects photo
  register protects map

  """

test "the example of keeping prints what README.md shows" with scenarios {
  with_museum(() => {
    options = "--keep barge-photo --keep-protected --under collection"
    expect run_command("plan museum nile-1998 silk-road-2004 {options}").stdout == """
      remove nile-1998 (requested)
      remove silk-road-2004 (requested)
      remove nile-label (owned by nile-1998)
      keep barge-photo (requested)
      keep robe-loan-note (protected by loan-register)
      unlink collection shares nile-1998
      unlink collection shares silk-road-2004
      unlink gold-2026 mentions nile-1998
      link collection shares barge-photo
      link collection shares robe-loan-note
      total: remove 3 of 10 records, and cut 3 links from those that stay

      """
  })
}

test "a kept record gets a link from its new home" with scenarios {
  with_graph(photo_graph, () => {
    expect run_command("plan graph nile --keep photo --under archive")
      == CommandResult { stdout: photo_plan }
  })
}

test "a home has to be given, to stay, and to be in reach by the old links" with scenarios {
  home = each("", "--under nile", "--under label", "--under negative", "--under photo")
  with_graph(photo_graph, () => {
    expect run_command("plan graph nile --keep photo {home}") == refusal("""
      remove nile (requested)
      remove label (owned by nile)
      remove caption (owned by label)
      keep photo (requested)
      refused: photo is kept, but would be out of reach

      """)
  })
}

test "a kept record that stays in reach needs no home, and a home alone changes nothing"
    with scenarios {
  home = each("", "--under archive", "--under nile")
  with_graph(photo_graph, () => {
    usual = run_command("plan graph nile").stdout
    expect run_command("plan graph nile {home}") == CommandResult { stdout: usual }
    expect run_command("plan graph nile --keep archive {home}")
      == CommandResult { stdout: usual.replace("unlink", "keep archive (requested)\nunlink") }
  })
}

test "a refused plan lists each kept record once, and ends with the homeless" with scenarios {
  with_graph(loan_graph.replace("silk shares photo", "proof shares photo"), () => {
    expect run_command("plan graph silk --keep map --keep note --keep note") == refusal("""
      remove silk (requested)
      remove draft (owned by silk)
      remove proof (owned by draft)
      remove photo (shared by proof, and out of reach)
      keep note (requested)
      keep map (requested)
      refused: valuation stays, and protects photo
      refused: note is kept, but would be out of reach

      """)
  })
}

test "a refused plan gives protections, then permanent records, then the homeless" with scenarios {
  with_graph(vault_graph, () => {
    expect run_command("plan graph silk --keep photo") == refusal(vault_refusal)
    expect read_file("graph") == vault_graph
  })
}

test "what survivors protect is kept, but not records that only protect each other" with scenarios {
  with_graph(loan_graph, () => {
    expect run_command("plan graph silk --keep-protected --keep map --under register")
      == CommandResult {
        stdout: """
          remove silk (requested)
          remove draft (owned by silk)
          remove proof (owned by draft)
          keep photo (protected by valuation)
          keep note (protected by register)
          keep map (requested)
          unlink collection shares silk
          link register shares photo
          link register shares note
          total: remove 3 of 9 records, and cut 1 link from those that stay

          """,
      }
  })
}

test "a requested record isn't kept, so a protector that was saved refuses the plan"
    with scenarios {
  with_graph(loan_graph + "valuation protects silk\n", () => {
    expect run_command("plan graph silk --under register --keep-protected") == refusal("""
      remove silk (requested)
      remove draft (owned by silk)
      remove proof (owned by draft)
      keep photo (protected by valuation)
      keep note (protected by register)
      keep map (protected by register)
      refused: valuation stays, and protects silk

      """)
  })
}

test "a protected record is kept and linked, even if another kept one holds it" with scenarios {
  graph = "permanent a\nrecord x\nrecord note\nrecord page\nx owns note\nnote owns page\n"
  with_graph(graph + "a protects note\nnote protects page\n", () => {
    expect run_command("plan graph x --keep-protected --under a").stdout == """
      remove x (requested)
      keep note (protected by a)
      keep page (protected by note)
      link a shares note
      link a shares page
      total: remove 1 of 4 records, and cut 0 links from those that stay

      """
  })
}

// Mistakes in the command or the graph

test "a mistake in the command or the graph exits with 2" with scenarios {
  with_museum(() => {
    write_file("bad", "record a\na owns b\n")
    expect run_command("plan bad a") == complaint(2, "bad: line 2: b is never declared as a record")
    expect run_command("plan museum nile") == complaint(2, "museum has no record nile")
    expect run_command("plan missing a") == complaint(2, "missing: no such file or folder")
    expect run_command("plan museum").exit_code == 2
    expect run_command("--help").stdout.contains("usage")
  })
}

test "a repeated declaration is reported before an earlier name that has none" with scenarios {
  graph = "permanent collection\ncollection shares ghost\nrecord nile\n\npermanent nile\n"
  with_graph(graph, () => {
    expect run_command("plan graph nile") == complaint(2, "graph: line 5: nile is already declared")
    expect read_file("graph") == graph
  })
}

test "an unknown name, or a record that's both requested and kept, exits with 2" with scenarios {
  with_graph(photo_graph, () => {
    expect run_command("plan graph nile photo --keep photo --under archive")
      == complaint(2, "photo can't be both requested and kept")
    for options in ["--keep=-x", "--under=-x", "--keep photo --under=-x"] {
      expect run_command("plan graph nile {options}") == complaint(2, "graph has no record -x")
    }
  })
}

test "a pattern that fits no record, or giving no record or pattern, exits with 2" with scenarios {
  with_graph(year_graph, () => {
    expect run_command("plan graph gold-2026 --match '*-1998' --match '*label'")
      == complaint(2, "graph has no record that fits *label")
    expect run_command("plan graph '--match=-*'")
      == complaint(2, "graph has no record that fits -*")
    for command in ["plan graph", "plan graph --keep gold-2026", "plan missing"] {
      expect run_command(command) == complaint(2, "RECORDS: name at least one record (see --help)")
    }
  })
}

test "a statement that's hidden in a comment by a lone CR is a mistake" with scenarios {
  graph = "permanent register\nrecord note\nregister shares note\n# loans\rregister protects note\n"
  with_graph(graph, () => {
    write_file("saved", "remove note (requested)\nunlink register shares note\ntotal: remove 1\n")
    expect run_command(each("plan graph note", "apply graph saved")) == complaint(
      2,
      "graph: line 4: a comment goes on after a carriage return, but only LF ends a line",
    )
    expect read_file("graph") == graph
  })
}
