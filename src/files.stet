// Reads and writes the planner's files.
import io
import ./mix { Mix }

pub data FileProblem { message: Text }

pub fn read_mix(path: Path) -> Mix {
  text = io.read_text(path) catch e {
    fail FileProblem { message: "can't read the product mix: {e.unquoted()}" }
  }

  mix.parse(text) catch e {
    fail FileProblem { message: "{path.display()}: {e.message}" }
  }
}
