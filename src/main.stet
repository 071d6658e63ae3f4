// The goes-with command. This is the only module that reads, prints or saves.
import cli
import io
import system
import ./graph_file { BadGraph }
import ./plan { Plan }
import ./plan_file { BadPlan }
import ./removal { Stale }

const exit_refused: u8 = 1
const exit_trouble: u8 = 2

// Shows exactly what deleting a record would take with it.
type Command =
  | plan(graph: cli.File, records: Records)  // print what would go with these records, and why
  | apply(graph: cli.File, plan: cli.File)   // remove a saved plan's records from the graph file

type Records = List<Text> where it.size > 0, "name at least one record"

Command is cli.Cli

data UnknownRecord { name: Text }

fn print_plan(graph_path: cli.File, records: [Text]) -> u8 {
  claim never uses files except [files.read]

  graph = graph_file.parse(io.read(graph_path.path()))
  requested = records.map(name => graph.find(name) else fail UnknownRecord { name })
  plan = Plan(graph, requested)
  io.with_stdout(add => add(plan_file.format(graph, plan)))
  if plan.is_refused() { report(exit_refused, "the plan is refused") } else { 0 }
}

fn apply_plan(graph_path: cli.File, plan_path: cli.File) -> u8 {
  plan_text = io.read_text(plan_path.path())

  // Runs on the same graph take turns here, and each replaces the whole file or none of it.
  io.update(graph_path.path(), found => {
    contents = found else fail io.error(graph_path.path(), :missing)
    after_plan(contents, plan_text)
  })

  0
}

fn after_plan(contents: [u8], plan_text: Str) -> List<u8> {
  graph = graph_file.parse(contents)
  listing = plan_file.parse(plan_text, graph)
  graph_file.keep_lines(contents, removal.lines_that_stay(graph, listing))
}

fn report(exit_code: u8, message: Str) -> u8 {
  io.report(exit_code, "goes-with: {system.unquoted_line(message)}")
}

fn main() -> u8 {
  command = cli.read<Command>("goes-with") catch e { return cli.report(e) }
  match command {
    :plan(graph, records) => print_plan(graph, records) catch e {
      match e {
        io.Error(error) => report(exit_trouble, error.unquoted())
        BadGraph(error) => report(exit_trouble, "{graph.text()}: {error}")
        UnknownRecord(error) => report(exit_trouble, "{graph.text()} has no record {error.name}")
      }
    }
    :apply(graph, plan) => apply_plan(graph, plan) catch e {
      match e {
        io.Error(error) => report(exit_trouble, error.unquoted())
        BadGraph(error) => report(exit_trouble, "{graph.text()}: {error}")
        BadPlan(error) => report(
          if error is :was_refused { exit_refused } else { exit_trouble },
          "{plan.text()}: {error}",
        )
        Stale(error) => report(exit_refused, "{plan.text()} is out of date: {error}")
      }
    }
  }
}
