// Checks that a command's output can't harm its inputs, and saves it.
import io
import system { Setting }
import /src/links
import ./detours
import ./failure { Failure }
import ./inputs { Inputs }

// This has to come before the output is used, or the runtime denies it in a programmer's words.
pub fn check_way_to(out: Setting) {
  if detours.leaves_missing_folder(out) {
    fail Failure.bad_usage("--out has .. after a folder that doesn't exist")
  }
}

// A scan may be all that's left of a block, so nothing is ever written in its folder.
pub fn check_output(path: Path, inputs: Inputs) {
  is_input = (io.is_within(path, inputs.scan) or io.is_same_file(path, inputs.table)) catch e {
    fail Failure.write_failed(e.unquoted())
  }

  if is_input {
    fail Failure.bad_usage("--out can't be the table, or be in the scan's folder")
  }

  // Those checks don't follow a broken link, but a save would create the file that it names.
  is_broken_link = (io.stat(path) is none and io.exists(path)) catch e {
    fail Failure.write_failed(e.unquoted())
  }

  if is_broken_link {
    fail Failure.bad_usage("--out can't lead through a broken link")
  }
}

// A picture can be drawn again, so it isn't worth the wait for it to reach the disk.
pub fn save_picture(path: Path, inputs: Inputs, fill: fn(fn([u8]) fails io.Error) fails io.Error) {
  check_output(path, inputs)
  io.save_with(path, durable: false, fill)
}

// Once saving has begun it's too late to refuse the run, so whatever goes wrong is a failed write.
pub fn saving(work: fn() fails io.Error | Failure) {
  work() catch e {
    fail Failure.write_failed(match e {
      io.Error(reason) => reason.unquoted()
      Failure(:bad_input(message) | :bad_usage(message) | :write_failed(message)) => message
    })
  }
}

// Refuses a folder that mustn't be given these files, and returns the names that it already has.
pub fn check_folder(folder: Path, names: [Text], inputs: Inputs) -> List<Text> {
  check_output(folder, inputs)
  present = names_already_in(folder)
  for name in names { check_file_in_folder("{folder}/{name}", inputs) }
  present
}

// The runtime may refuse to read through a link out of --out. So if the table is such a link, and
// is one of the files to write, links have to be refused before the inputs are opened.
pub fn check_for_linked_table(folder: Path, names: [Text], inputs: Inputs) {
  own_name = names.first_where(name => inputs.table.display().ends_with(name)) else return

  // If either can't be looked up, the later checks say why.
  is_link_out = {
    io.stat_no_follow(inputs.table) == io.stat_no_follow("{folder}/{own_name}")
      and links.leads_out(folder, own_name)
  } catch _ {
    false
  }

  if not is_link_out { return }
  for name in names {
    path: Path = "{folder}/{name}"
    found = io.stat_no_follow(path) catch e { fail Failure.write_failed(e.unquoted()) }
    if found?.kind == :link { fail Failure.bad_usage("{path}: {Obstacle.link.message}") }
  }
}

// Refuses the run if what's there mustn't be replaced by a picture.
fn check_file_in_folder(path: Path, inputs: Inputs) {
  fault = obstacle_at(path, inputs) catch e { fail Failure.write_failed(e.unquoted()) }
  if fault is some(obstacle) { fail Failure.bad_usage("{path}: {obstacle.message}") }
}

table Obstacle | message: Str {
  link         | "it's a symbolic link, so remove it or choose another --out"
  table        | "it's the table, so move it or choose another --out"
  scan         | "it's the scan's folder, so move it or choose another --out"
}

fn obstacle_at(path: Path, inputs: Inputs) -> Obstacle? {
  found = try io.stat_no_follow(path)
  if found.kind == :link { return :link }
  if io.is_same_file(path, inputs.table) { return :table }
  if found.kind == :folder and io.is_same_file(path, inputs.scan) { return :scan }
  none
}

fn names_already_in(folder: Path) -> List<Text> {
  io.list_names(folder) catch e {
    if e.reason is :missing { return [] }
    fail Failure.write_failed(e.unquoted())
  }
}
