// In these tests another program changes the graph or the plan, just before each of a command's
// file operations in turn.
import file_details
import io
import random
import sim
import system { FakeDisk }
import tasks
import server/scenarios { CommandResult, main_host, read_file, run_command, write_file }
import ./applying
import ./input { Input }
import ./machine { complaint, link_to, with_museum }
import ./plain
import ./samples { museum, nile_plan }

// How a command ended, and the graph that it left.
data Ending { result: CommandResult, graph: Text? }

// Runs the command, and `meddle` just before its file operation of this number. It's none if the
// command has fewer.
fn interrupted(command: Str, operation: Int, meddle: concurrent fn()) -> Ending? {
  _ = tasks.sleep(1s)  // So the clock tells the two versions apart.
  (result, meddled) =
    sim.pause_at_file_operation(operation, 1m, () => run_command(command), _ => meddle())
  if meddled is none { none } else { Ending { result, graph: read_file("museum") } }
}

// Returns the ending for each moment at which another program could meddle, in order.
fn endings_of(command: Str, meddle: concurrent fn()) -> List<Ending> {
  var endings = List<Ending>()
  loop {
    write_file("museum", museum)
    write_file("nile", nile_plan)
    endings.push(interrupted(command, endings.size + 1, meddle) else return endings)
  }
}

// Returns the ending if nothing meddles.
fn ending_with(graph: Str, command: Str) -> Ending {
  write_file("museum", graph)
  Ending { result: run_command(command), graph: read_file("museum") }
}

fn applied(graph: Str) -> Text { plain.apply(graph, nile_plan).utf8_lossy() }

// What a write does to a file's times.
type Dating =
  | dated
  | backdated  // it puts the time of modification back, as `cp -p` can
  | undated    // they stay, as within a tick of the disk's clock, or through a mapping

fn rewrite(name: Str, contents: Str, dating: Dating) {
  main_host().edit_disk(disk => {
    with Fs, Disk, FileInfo, FileControl = edit disk {
      was = file_details.metadata("./{name}", follow: true) else panic("it's there")
      if dating is :undated {
        Fs.files[name] = copy contents.bytes
      } else {
        Fs.write_file(name, contents)
      }

      if dating is :backdated {
        file_details.set_times("./{name}", was.modified, was.accessed)
      }
    }
  })
}

fn set_mode(name: Path, mode: Int) {
  main_host().edit_disk(disk => {
    with Fs, Disk, FileInfo, FileControl = edit disk { file_details.chmod(name, mode) }
  })
}

fn mode_of(name: Path) -> Int? {
  main_host().edit_disk(disk => {
    with Fs, Disk, FileInfo, FileControl = edit disk {
      file_details.metadata(name, follow: true)?.mode
    }
  })
}

// All but the first keep the file's size.
table Edit   | before: Str           | after: Str {
  lengthen   | "# A small"           | "record new\nnew mentions barge-photo\n# A small"
  protect    | "gold-2026 mentions"  | "gold-2026 protects"
  rename     | "mask-photo"          | "mask-image"
  split_line | "# A small museum. T" | "record new-label\n# "
}

test "a plan is for the old graph or the new one, if that's changed meanwhile" with scenarios {
  (change, dating, command) = (each(Edit.all), each(Dating.all), "plan museum nile-1998")
  with_museum(() => {
    edited = museum.replace(change.before, change.after)
    expect edited != museum and (change is :lengthen or edited.size == museum.size)

    seen = ending_with(edited, command)
    expect seen.result.stdout == plain.plan(edited, ["nile-1998"])
    too_late = Ending { result: CommandResult { stdout: nile_plan }, graph: edited }
    endings = endings_of(command, () => rewrite("museum", edited, dating))
    expect endings.first() == seen and endings.all(ending => ending == seen or ending == too_late)
  })
}

test "apply sees a change to the graph, up to the instant before it replaces that" with scenarios {
  set_time_limit(120s)
  (change, path, dating) = (each(Edit.all), each("museum", "link"), each(Dating.dated, :backdated))
  with_museum(() => {
    link_to("museum")
    (edited, command) = (museum.replace(change.before, change.after), "apply {path} nile")
    (seen, lost) = (ending_with(edited, command), ending_with(museum, command))
    too_late = Ending { result: CommandResult {}, graph: edited }
    expect seen.result.exit_code == if change is :protect { 1 } else { 0 }
    expect seen.graph == if change is :protect { edited } else { applied(edited) }
    expect lost.graph == applied(museum)

    var endings = endings_of(command, () => rewrite("museum", edited, dating))

    // Only the rename comes after the last look.
    expect endings.count(ending => ending == lost) == 1
    endings.dedup()
    expect endings == [seen, lost, too_late]
  })
}

test "apply keeps a chmod, whenever it comes, but for the instant before the rename"
    with scenarios {
  set_time_limit(120s)
  only_links = "keep stray (requested)\nlink collection shares stray\ntotal: remove 0\n"
  (path, plan_text) = (each("museum", "link"), each(nile_plan, only_links))
  with_museum(() => {
    link_to("museum")
    write_file("saved", plan_text)
    graph = museum + "record stray\n"
    var undone_at = List<Int>(), operation = 0
    loop {
      operation += 1
      write_file("museum", graph)
      set_mode("museum", 0o644)
      ending =
        interrupted("apply {path} saved", operation, () => set_mode("museum", 0o600)) else break
      expect ending
        == Ending { result: CommandResult {}, graph: plain.apply(graph, plan_text).utf8_lossy() }
      if mode_of("museum") != 0o600 { undone_at.push(operation) }
    }

    expect undone_at is [_]
  })
}

test "lines that trade places during apply aren't taken for each other" with scenarios {
  with_museum(() => {
    (goes, stays) = ("record nile-1998\n", "record gold-2026\n")
    edited = museum.replace(goes, "?").replace(stays, goes).replace("?", stays)
    for ending in endings_of("apply museum nile", () => rewrite("museum", edited, :backdated)) {
      expect [applied(museum), applied(edited), edited].has(try ending.graph)
    }
  })
}

test "two versions of a graph are never mixed, even if only their bytes differ" with scenarios {
  set_time_limit(120s)
  (seed, command) = (each(0..8), each("plan museum nile-1998", "apply museum nile"))
  with_museum(() => {
    var lines = museum.lines(), rng = random.new(seed)
    rng.shuffle(edit lines)
    edited = lines.join("\n") + "\n"
    expect edited.size == museum.size

    (seen, unseen) = (ending_with(edited, command), ending_with(museum, command))
    too_late = Ending { ..unseen, graph: edited }
    var endings = endings_of(command, () => rewrite("museum", edited, :undated))
    endings.dedup()
    expect endings
      == if command.starts_with("apply") {
        [seen, unseen, too_late]
      } else if plain.plan(edited, ["nile-1998"]) == nile_plan {
        [too_late]
      } else {
        [seen, too_late]
      }
  })
}

test "a plan file that's changed while apply reads it changes nothing" with scenarios {
  // The first keeps the file's size.
  edited = each(nile_plan.replace("remove nile-label", "unlink nile-label"), "total: nothing\n")
  dating = each(Dating.dated, :backdated)
  with_museum(() => {
    too_late = ending_with(museum, "apply museum nile")
    write_file("nile", edited)
    seen = ending_with(museum, "apply museum nile")
    noticed = Ending {
      result: complaint(2, "nile: it has changed since it was read"),
      graph: museum,
    }

    var endings = endings_of("apply museum nile", () => rewrite("nile", edited, dating))
    endings.dedup()
    expect endings == [seen, noticed, too_late]
  })
}

// A false alarm would go unseen elsewhere, since the commands would just start again in memory.
test "a file that's left alone isn't taken for a changed one, wherever its pieces are cut"
    with Fs, Disk, FileInfo, FileControl = FakeDisk.new() {
  Fs.write_file("museum", museum)
  expect Input.open("museum") is :file(..)
  applying.apply("museum", :memory(copy nile_plan.bytes), each(2, 50, 700))
  expect Disk.draft_in_turn.calls.size == 1
  expect io.read_text("museum") == applied(museum)
}
