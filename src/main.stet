// The goes-with command.
import bitset { BitSet }
import cli
import cores
import io
import system
import ./applying
import ./graph { Graph }
import ./graph_file { BadGraph, IndexedGraph }
import ./input { Input }
import ./names { Id }
import ./picking { UnmatchedPattern }
import ./plan { Plan, RequestedAndKept }
import ./plan_file
import ./request { Request }
import ./saved_plan { BadPlan }
import ./staleness { Stale }

const exit_refused: u8 = 1
const exit_trouble: u8 = 2

const small_file_size = 1 << 21

// Shows exactly what deleting a record would take with it.
type Command =
  // print what would go with these records, and why
  | plan(graph: cli.File, records: List<Text>, PlanOptions)
  | apply(graph: cli.File, plan: cli.File)  // carry out a saved plan on the graph file

data PlanOptions {
  patterns: List<Text>,  // delete the records whose names fit, where * is any text without a /
  keep: List<Text>,      // keep this record
  keep_protected: Bool,  // also keep what would go, if a record that stays protects it
  under: Text?,          // the record that will hold the kept ones
}

Command is cli.Cli

PlanOptions is cli.Cli {
  patterns as "--match PATTERN", keep as "--keep RECORD", under as "--under HOME"
}

// Files are only changed by way of `apply`, whose claims say when.
claim never uses files except [files.read, applying.apply]

data UnknownRecord { name: Text }

fn id_of(indexed: IndexedGraph, name: Str) -> Id {
  indexed.find(name) else fail UnknownRecord { name }
}

// Also looks up the records. The graph is read a piece at a time, unless it changes meanwhile.
fn read_graph(path: Path, records: [Text], options: PlanOptions) -> (Graph, Request) {
  // The plan is asked to delete just the records that fit, besides those that are named or to keep.
  claim if succeeds {
    result.1.patterns == options.patterns and every id: Id {
      result.1.picked.has(id)
        == (not result.1.named.has(id)
          and not result.1.to_keep.has(id)
          and any pattern in options.patterns { picking.is_fit(result.0.names, pattern, id) })
    }
  }

  indexed = graph_file.read(Input.open(path)) catch io.Error { reason: :changed, .. } {
    graph_file.read(:memory(input.read_whole(path)))
  }

  named = records.map(name => id_of(indexed, name))
  to_keep = BitSet.of(options.keep.map(name => Size(id_of(indexed, name))))
  home = options.under.map(name => id_of(indexed, name))
  request = Request {
    named,
    picked: picking.pick(indexed.graph, options.patterns, named, to_keep),
    patterns: options.patterns,
    to_keep,
    keep_protected: options.keep_protected,
    home,
  }

  (take indexed.graph, request)
}

// Starting more cores takes longer than a small graph does, and huge pages only help a large one.
fn suit_runtime_to(graph_path: cli.File) {
  stat = io.stat(graph_path.path()) catch _ { return }  // Opening it will say what's wrong.
  if stat is some(file) and file.kind is :file and file.size < small_file_size {
    cores.at_most(1)
  } else {
    cores.use_huge_pages()
  }
}

fn print_plan(graph_path: cli.File, records: [Text], options: PlanOptions) -> u8 {
  claim never uses files except [files.read]

  if records.is_empty() and options.patterns.is_empty() {
    return cli.report(cli.invalid("goes-with", "RECORDS: name at least one record"))
  }

  suit_runtime_to(graph_path)
  (graph, request) = read_graph(graph_path.path(), records, options)
  plan = Plan(graph, request)

  // Its own `add` can't be called while other cores work, but it still fails if output was lost.
  io.with_stdout(_ => plan_file.write(graph, request, plan, bytes => Stdout.write(bytes)))
  if plan.is_refused() { report(exit_refused, "the plan is refused") } else { 0 }
}

fn apply_plan(graph_path: cli.File, plan_path: cli.File) -> u8 {
  suit_runtime_to(graph_path)
  plan = Input.open(plan_path.path())
  if not saved_plan.is_utf8(plan) { fail io.error(plan_path.path(), :not_utf8) }
  applying.apply(graph_path.path(), plan)
  0
}

fn report(exit_code: u8, message: Str) -> u8 {
  io.report(exit_code, "goes-with: {system.unquoted_line(message)}")
}

fn main() -> u8 {
  command = cli.read<Command>("goes-with") catch e { return cli.report(e) }
  match command {
    :plan(graph, records, options) => print_plan(graph, records, options) catch e {
      match e {
        io.Error(error) => report(exit_trouble, error.unquoted())
        BadGraph(error) => report(exit_trouble, "{graph.text()}: {error}")
        UnknownRecord(error) => report(exit_trouble, "{graph.text()} has no record {error.name}")
        UnmatchedPattern(error) =>
          report(exit_trouble, "{graph.text()} has no record that fits {error.pattern}")
        RequestedAndKept(error) => report(exit_trouble, "{error}")
      }
    }
    :apply(graph, plan) => apply_plan(graph, plan) catch e {
      match e {
        io.Error(error) => report(exit_trouble, error.unquoted())
        BadGraph(error) => report(exit_trouble, "{graph.text()}: {error}")
        BadPlan(error) => report(
          if error is :was_refused { exit_refused } else { exit_trouble },
          "{plan.text()}: {error}",
        )
        RequestedAndKept(error) => report(exit_trouble, "{plan.text()}: {error}")
        Stale(error) => report(exit_refused, "{plan.text()} is out of date: {error}")
      }
    }
  }
}
