// Helpers for the tests that run the real main on a simulated machine.
import file_details
import server/scenarios { CommandResult, main_host }
import ./main
import ./samples { museum, nile_plan }

pub fn with_files(files: [(Str, [u8])], scene: fn()) {
  scenarios.run(main.main, autostart: false, files: files, scene)
}

pub fn with_museum(scene: fn()) { with_files([("museum", museum), ("nile", nile_plan)], scene) }

pub fn with_graph(graph: Str, scene: fn()) { with_files([("graph", graph)], scene) }

// Makes a symbolic link that's called `link`.
pub fn link_to(name: Path) {
  main_host().edit_disk(disk => {
    with Fs, Disk, FileInfo, FileControl = edit disk { file_details.make_symlink(name, "link") }
  })
}

pub fn complaint(exit_code: u8, message: Str) -> CommandResult {
  CommandResult { exit_code, stderr: "goes-with: {message}\n" }
}

pub fn refusal(stdout: Str) -> CommandResult {
  CommandResult { ..complaint(1, "the plan is refused"), stdout }
}
