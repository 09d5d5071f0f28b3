// Checks that a command's output can't harm its inputs, and saves it.
import io
import system { Setting }
import ../links
import ./detours
import ./failure { Failure }
import ./inputs { Inputs, Opened }

// Opens the inputs of a command that will write to `out`. They're opened first, so that the output
// isn't blamed for their faults.
pub fn open_for_output(inputs: Inputs, out: Setting) -> Opened {
  opened = inputs.open()
  check_way_to(out)
  check_output("{out}", inputs)
  opened
}

// The same, if `out` is a folder that will get these files. Also returns the names that it already
// has. The order of the checks decides which of several faults is reported, as NOTES.md lists.
pub fn open_for_folder(inputs: Inputs, out: Setting, names: [Text]) -> (Opened, List<Text>) {
  folder: Path = "{out}"

  // The runtime may not let such a table be read, so the links have to be refused without it.
  if has_table_as_link_out(folder, names, inputs.table) { check_each(folder, names, link_at) }

  opened = open_for_output(inputs, out)
  present = names_already_in(folder)
  check_each(folder, names, path => obstacle_at(path, inputs))
  (opened, present)
}

// This has to come before the output is used, or the runtime denies it in a programmer's words.
pub fn check_way_to(out: Setting) {
  if detours.leaves_missing_folder(out) {
    fail Failure.bad_usage("--out has .. after a folder that doesn't exist")
  }
}

// A scan may be all that's left of a block, so nothing is ever written in its folder.
pub fn check_output(path: Path, inputs: Inputs) {
  is_input = (io.is_within(path, inputs.scan) or io.is_same_file(path, inputs.table)) catch e {
    fail Failure.write_failed(e.unquoted())
  }

  if is_input {
    fail Failure.bad_usage("--out can't be the table, or be in the scan's folder")
  }

  // Those checks don't follow a broken link, but a save would create the file that it names.
  is_broken_link = (io.stat(path) is none and io.exists(path)) catch e {
    fail Failure.write_failed(e.unquoted())
  }

  if is_broken_link {
    fail Failure.bad_usage("--out can't lead through a broken link")
  }
}

// Whether the table was given as one of these files, and that file is a link out of the folder.
fn has_table_as_link_out(folder: Path, names: [Text], table: Path) -> Bool {
  own_name = names.first_where(name => table.display().ends_with(name)) else return false

  // If either can't be looked up, the later checks say why.
  {
    io.stat_no_follow(table) == io.stat_no_follow("{folder}/{own_name}")
      and links.leads_out(folder, own_name)
  } catch _ {
    false
  }
}

// Refuses the run at the first of these files that mustn't be replaced by a picture.
fn check_each(folder: Path, names: [Text], find_obstacle: fn(Path) -> Obstacle? fails io.Error) {
  for name in names {
    path: Path = "{folder}/{name}"
    fault = find_obstacle(path) catch e { fail Failure.write_failed(e.unquoted()) }
    if fault is some(obstacle) { fail Failure.bad_usage("{path}: {obstacle.message}") }
  }
}

table Obstacle | message: Str {
  link         | "it's a symbolic link, so remove it or choose another --out"
  table        | "it's the table, so move it or choose another --out"
  scan         | "it's the scan's folder, so move it or choose another --out"
}

fn link_at(path: Path) -> Obstacle? {
  if io.stat_no_follow(path)?.kind == :link { :link } else { none }
}

fn obstacle_at(path: Path, inputs: Inputs) -> Obstacle? {
  found = try io.stat_no_follow(path)
  if found.kind == :link { return :link }
  if io.is_same_file(path, inputs.table) { return :table }
  if found.kind == :folder and io.is_same_file(path, inputs.scan) { return :scan }
  none
}

fn names_already_in(folder: Path) -> List<Text> {
  io.list_names(folder) catch e {
    if e.reason is :missing { return [] }
    fail Failure.write_failed(e.unquoted())
  }
}

// A picture can be drawn again, so it isn't worth the wait for it to reach the disk.
pub fn save_picture(path: Path, inputs: Inputs, fill: fn(fn([u8]) fails io.Error) fails io.Error) {
  check_output(path, inputs)
  io.save_with(path, durable: false, fill)
}

// Once saving has begun it's too late to refuse the run, so whatever goes wrong is a failed write.
pub fn saving(work: fn() fails io.Error | Failure) {
  work() catch e {
    fail Failure.write_failed(match e {
      io.Error(reason) => reason.unquoted()
      Failure(:bad_input(message) | :bad_usage(message) | :write_failed(message)) => message
    })
  }
}
