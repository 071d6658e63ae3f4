// Applies a plan without running main in a scenario, which is much quicker.
import io
import system { FakeDisk }
import ./applying
import ./pieces { usual_piece_size }

pub fn graph_after_apply(graph: [u8], plan: [u8], piece_size: Size = usual_piece_size) -> List<u8> {
  with Fs, Disk, FileInfo, FileControl = FakeDisk.new() {
    Fs.write_file("graph", graph)
    applying.apply("graph", :memory(copy plan), piece_size)
    io.read("graph")
  }
}
