// These tests run the real main on a simulated machine.
import server/scenarios { CommandResult, run_command, write_file }

const museum: Str = embed "../examples/museum.txt"

const nile_plan = """
  remove nile-1998 (requested)
  remove nile-label (owned by nile-1998)
  remove barge-photo (shared by nile-1998, and out of reach)
  remove barge-negative (owned by barge-photo)
  unlink collection shares nile-1998
  unlink gold-2026 mentions nile-1998
  total: remove 4 of 10 records, and cut 2 links from those that stay

  """

fn with_museum(scene: fn()) {
  scenarios.run(main, autostart: false, files: [("museum", museum)], scene)
}

fn complaint(exit_code: u8, message: Str) -> CommandResult {
  CommandResult { exit_code, stderr: "goes-with: {message}\n" }
}

test "a plan gives a reason for each loss" with scenarios {
  with_museum(() => {
    expect run_command("plan museum nile-1998") == CommandResult { stdout: nile_plan }
  })
}

test "a refused plan shows what's in the way" with scenarios {
  with_museum(() => {
    expect run_command("plan museum silk-road-2004") == CommandResult {
      exit_code: 1,
      stdout: """
        remove silk-road-2004 (requested)
        remove robe-loan-note (owned by silk-road-2004)
        refused: loan-register stays, and protects robe-loan-note

        """,
      stderr: "goes-with: the plan is refused\n",
    }

    expect run_command("plan museum silk-road-2004 loan-register").exit_code == 0

    write_file("small", "record a\npermanent b\na owns b")
    expect run_command("plan small a").stdout.lines().last()
      == "refused: b is permanent, and wasn't requested"
  })
}

test "a mistake in the command or the graph exits with 2" with scenarios {
  with_museum(() => {
    write_file("bad", "record a\na owns b\n")
    expect run_command("plan bad a") == complaint(2, "bad: line 2: b is never declared as a record")
    expect run_command("plan museum nile") == complaint(2, "museum has no record nile")
    expect run_command("plan missing a") == complaint(2, "missing: no such file or folder")
    expect run_command("plan museum").exit_code == 2
    expect run_command("--help").stdout.contains("usage")
  })
}
