// The command line, the files that it names, and the messages.
import cli
import io
import system
import ./block { Block }
import ./png { Frame }
import ./render
import ./stack
import ./transfer { Table }
import ./view { Tilt, Turn, View }

// Draws the bone inside a scanned block of rock. SCAN is a folder with a binary PGM file for each
// slice. Each line of TABLE is DENSITY OPACITY, and perhaps RED GREEN BLUE.
type Command =
  | draw(scan: cli.File, table: cli.File, Draw)  // draw one picture

data Draw {
  out: cli.File,     // the PNG file to write
  turn: Turn = 0.0,  // degrees to walk around the block, to its right
  tilt: Tilt = 0.0,  // degrees to look down on it, from -90 to 90
}

Command is cli.Cli

Draw is cli.Cli {
  out as "-o --out FILE", turn as "--turn DEGREES", tilt as "--tilt DEGREES"
}

// The ways that a run can fail. Each one holds the message for the user.
type Failure = bad_input(Text) | bad_usage(Text) | write_failed(Text)

data Inputs { scan: Path, table: Path }

fn read_table(path: Path) -> Table {
  text = io.read(path) catch e { fail Failure.bad_input(e.unquoted()) }
  transfer.parse(text.utf8_lossy()) catch problem {
    fail Failure.bad_input(match problem {
      :no_points => "the table has no densities in it"
      :at_line(line, mistake) => "line {line} of the table: {mistake.message}"
    })
  }
}

fn read_block(inputs: Inputs) -> Block {
  lookup = read_table(inputs.table)
  scanned = stack.load(inputs.scan, lookup) catch e {
    fail Failure.bad_input(match e {
      io.Error(reason) => reason.unquoted()
      stack.Problem(:no_slices) => "the scan's folder has no .pgm files"
      stack.Problem(:damaged(name, problem)) => "{name}: {problem.message}"
      stack.Problem(:unlike(name, first)) =>
        "{name}: its size or maximum density differs from {first}'s"
    })
  }

  if scanned.is_empty() {
    highest = scanned.materials.size - 1
    Log.line("fossil: the table hides every sample. This scan's densities are from 0 to {highest}")
  }

  scanned
}

// A scan may be all that's left of a block, so nothing is ever written in its folder.
fn check_output(path: Path, inputs: Inputs) {
  is_input = (io.is_within(path, inputs.scan) or io.is_same_file(path, inputs.table)) catch e {
    fail Failure.write_failed(e.unquoted())
  }

  if is_input {
    fail Failure.bad_usage("--out can't be the table, or be in the scan's folder")
  }
}

fn draw_one(inputs: Inputs, turn: Turn, tilt: Tilt, out: Path) {
  check_output(out, inputs)
  var scanned = read_block(inputs)
  angle = View(scanned.extent, turn, tilt)
  scanned.prepare_for(angle.axis)
  frame = Frame.of(render.draw(scanned, angle, angle.canvas()))
  io.save(out, png.still(frame)) catch e { fail Failure.write_failed(e.unquoted()) }
}

fn run(command: Command) {
  match command {
    :draw(scan, table, options) => {
      inputs = Inputs { scan: scan.path(), table: table.path() }
      draw_one(inputs, options.turn, options.tilt, options.out.path())
    }
  }
}

fn report_error(exit_code: u8, message: Str) -> u8 {
  io.report(exit_code, "fossil: {system.unquoted_line(message)}")
}

fn main() -> u8 {
  command = cli.read<Command>("fossil") catch e { return cli.report(e) }
  run(command) catch failure {
    return match failure {
      :bad_input(message) => report_error(1, message)
      :bad_usage(message) => report_error(2, message)
      :write_failed(message) => report_error(3, message)
    }
  }

  0
}
