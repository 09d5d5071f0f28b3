// Opens the scan and the table that a command is given.
import cli
import io
import ../stack { Scan }
import ../transfer { Table }
import ./failure { Failure }

pub data Inputs { scan: Path, table: Path, is_lit: Bool }

pub fn Inputs.new(scan: cli.File, table: cli.File, is_lit: Bool = false) -> Inputs {
  Inputs { scan: scan.path(), table: table.path(), is_lit }
}

pub data Opened { lookup: Table, scan: Scan }

// Reads the table, and then the scan's first slice.
pub fn Inputs.open(self) -> Opened {
  lookup = read_table(@table)
  scan = reading_scan(() => Scan.open(@scan, @is_lit, max_density => lookup.materials(max_density)))
  Opened { lookup, scan }
}

fn read_table(path: Path) -> Table {
  text = io.read(path) catch e { fail Failure.bad_input(e.unquoted()) }
  transfer.parse(text.utf8_lossy()) catch problem {
    fail Failure.bad_input(match problem {
      :no_points => "the table has no densities in it"
      :at_line(line, mistake) => "line {line} of the table: {mistake.message}"
    })
  }
}

// Puts whatever goes wrong with the scan's files in the user's words.
pub fn reading_scan<T>(work: fn() -> T fails io.Error | stack.Problem | Failure) -> T {
  work() catch e {
    fail match e {
      io.Error(reason) => Failure.bad_input(reason.unquoted())
      stack.Problem(problem) => Failure.bad_input(message_for(problem))
      Failure(failure) => failure
    }
  }
}

fn message_for(problem: stack.Problem) -> Text {
  match problem {
    :no_slices => "the scan's folder has no .pgm files"
    :damaged(name, damage) => "{name}: {damage.message}"
    :unlike(name, first) => "{name}: its size or maximum density differs from {first}'s"
    :link_out(name) => "{name}: it's a link out of the folder, so copy the slices or use hard links"
  }
}
