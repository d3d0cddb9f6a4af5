// Saves the chart, which is the only file that the command writes.
import io
import ./inputs { BadInput }

// A slip on the command line mustn't cost her a recording, so only a chart may be replaced.
fn may_replace(path: Path) -> Bool {
  stat = io.stat(path) else return true
  stat.kind == :file and (stat.size == 0 or io.open(path).read_exact(0, 4) == "<svg".bytes)
}

pub fn save(path: Path, svg: Str) {
  claim before io.save(saved, _, _) { may_replace(saved) returned true }
  claim never uses files except [files.read, io.save]

  if not may_replace(path) {
    fail BadInput { message: "{path.text()}: it isn't an earlier chart, so it wasn't replaced" }
  }

  io.save(path, svg)
}
