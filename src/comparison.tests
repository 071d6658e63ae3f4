// Compares both commands with the plain version of the program, on untidy and damaged files.
import system
import server/scenarios { CommandResult, read_file_bytes, run_command, write_file }
import ./machine { complaint, refusal, with_files }
import ./plain { Options }
import ./untidy { UntidyFile, damaged }

fn plain_complaint(error: plain.Complaint) -> CommandResult {
  complaint(error.exit_code, "{system.unquoted_line(error.message)}")
}

// Returns the plan, after checking it against the plain version's.
fn compare_plan(contents: [u8], records: [Text], options: Options = Options {}) -> Text {
  write_file("graph", contents)
  var command = "plan graph {records.map(name => "'{name}'").join(" ")}"
  for pattern in options.patterns { command.add(" --match '{pattern}'") }
  for name in options.keep { command.add(" --keep '{name}'") }
  if options.keep_protected { command.add(" --keep-protected") }
  if options.under is some(name) { command.add(" --under '{name}'") }
  found = run_command(command)
  stdout = plain.plan(contents, records, options) catch e {
    expect found == plain_complaint(e)
    return ""
  }

  expect found
    == if stdout.contains("\nrefused: ") { refusal(stdout) } else { CommandResult { stdout } }
  stdout
}

fn compare_apply(contents: [u8], plan_text: Str) {
  write_file("graph", contents)
  write_file("saved", plan_text)
  found = run_command("apply graph saved")
  kept = plain.apply(contents, plan_text) catch e {
    expect found == plain_complaint(e) and read_file_bytes("graph") == contents
    return
  }

  expect found == CommandResult {} and read_file_bytes("graph") == kept
}

// Plans and applies, and does so again with a damaged graph and a damaged plan. Returns the plan.
fn compare_commands(contents: [u8], records: [Text], options: Options, seed: Int) -> Text {
  plan_text = compare_plan(contents, records, options)
  compare_apply(contents, plan_text)
  _ = compare_plan(damaged(contents, seed), records, options)
  compare_apply(damaged(contents, seed), plan_text)
  compare_apply(contents, damaged(plan_text, seed).utf8_lossy())
  plan_text
}

type Asking = just_names | keeping | keeping_and_picking

test "untidy and damaged files get the plain version's answers, byte for byte" with scenarios {
  set_time_limit(120s)
  (asking, first_seed) = (each(Asking.all), 100 * each(0..4))
  with_files([], () => {
    var accepted_with_picks = 0
    for seed in first_seed..first_seed + 100 {
      sample = UntidyFile.random(seed, 24)
      (records, options) = match asking {
        :just_names => (sample.named[..], Options {})
        :keeping => (sample.named[..], sample.options)
        :keeping_and_picking => (
          sample.named.first_items(seed % 2),
          Options { ..sample.options, patterns: sample.patterns },
        )
      }

      plan_text = compare_commands(sample.contents, records, options, seed)
      accepted_with_picks += Int(
        plan_text.contains(" (matches ") and plan_text.contains("\ntotal: ")
      )
    }

    if asking is :keeping_and_picking { expect accepted_with_picks > 10 }
  })
}
