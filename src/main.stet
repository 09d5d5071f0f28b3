// The command line, the files that it names, and the messages.
import cli
import cores
import io
import system { Setting }
import ./beds { Bed }
import ./cover
import ./detours
import ./lengths { Band, Spacing }
import ./links
import ./pgm
import ./png { Frame }
import ./raw { Range }
import ./relief { Face }
import ./render { FrameCount }
import ./sample { Specimen }
import ./stack { Scan }
import ./transfer { Table }
import ./view { Tilt, Turn }

// Draws the bone inside a scanned block of rock. SCAN is a folder with a binary PGM file for each
// slice. Each line of TABLE is DENSITY OPACITY, and perhaps RED GREEN BLUE.
type Command =
  | draw(scan: cli.File, table: cli.File, Draw)            // draw one picture
  | turntable(scan: cli.File, table: cli.File, Turntable)  // draw a full turn
  | sample(Sample)                                         // make up a scan and two tables to try
  // measure the rock over the bone, and map each face in these colors:
  // under 1 band    255 0 0      red
  // under 2 bands   255 160 0    orange
  // under 4 bands   255 255 120  yellow
  // under 8 bands   160 230 255  pale blue
  // under 16 bands  60 150 255   blue
  // deeper          0 40 200     dark blue
  // no bone         90 90 90     gray
  // air             0 0 0        black
  | cover(scan: cli.File, table: cli.File, Cover)

data Draw {
  out: cli.File,     // the PNG file to write
  turn: Turn = 0.0,  // degrees to walk around the block, to its right
  tilt: Tilt = 0.0,  // degrees to look down on it, from -90 to 90
  light: Bool,       // shade the bone, to show its shape
}

data Turntable {
  out: cli.File,            // the folder for the frames and their animation
  frames: FrameCount = 36,  // how many pictures to draw
  turn: Turn = 0.0,         // the first frame's angle around the block
  tilt: Tilt = 0.0,         // degrees to look down on it, from -90 to 90
  light: Bool,              // shade the bone, to show its shape
}

data Sample {
  out: cli.File,       // a new or empty folder
  width: Width = 500,  // how many samples wide the block is
}

data Cover {
  out: cli.File,  // the folder for the six maps
  rock: u16,  // the least density that's part of the block
  spacing: Spacing,  // a sample's width and height, and a slice's thickness if that differs
  band: Band = lengths.default_band,  // the thickness of one band of cover
  bed: Bed = beds.no_bed,  // the rows at the bottom of each slice that hold the scanner's bed
}

type Width = Int where 1 <= it <= pgm.max_side, "has to be from 1 to 2^30"

Command is cli.Cli
Sample is cli.Cli { out as "-o --out FOLDER", width as "--width N" }

Draw is cli.Cli {
  out as "-o --out FILE", turn as "--turn DEGREES", tilt as "--tilt DEGREES"
}

Turntable is cli.Cli {
  out as "-o --out FOLDER",
  frames as "-n --frames N",
  turn as "--turn DEGREES",
  tilt as "--tilt DEGREES"
}

Cover is cli.Cli {
  out as "-o --out FOLDER",
  rock as "--rock DENSITY",
  spacing as "--spacing MM[,MM]",
  band as "--band MM",
  bed as "--bed ROWS"
}

// The ways that a run can fail. Each one holds the message for the user.
type Failure = bad_input(Text) | bad_usage(Text) | write_failed(Text)

data Inputs { scan: Path, table: Path, is_lit: Bool }

fn read_table(path: Path) -> Table {
  text = io.read(path) catch e { fail Failure.bad_input(e.unquoted()) }
  transfer.parse(text.utf8_lossy()) catch problem {
    fail Failure.bad_input(match problem {
      :no_points => "the table has no densities in it"
      :at_line(line, mistake) => "line {line} of the table: {mistake.message}"
    })
  }
}

// Puts whatever goes wrong with the scan in the user's words.
fn reading_scan<T>(
  work: fn() -> T fails io.Error | stack.Problem | cover.BoneInBed | cover.ScanChanged,
) -> T {
  work() catch e {
    fail Failure.bad_input(match e {
      io.Error(reason) => reason.unquoted()
      stack.Problem(:no_slices) => "the scan's folder has no .pgm files"
      stack.Problem(:damaged(name, problem)) => "{name}: {problem.message}"
      stack.Problem(:unlike(name, first)) =>
        "{name}: its size or maximum density differs from {first}'s"
      stack.Problem(:link_out(name)) =>
        "{name}: it's a link out of the folder, so copy the slices or use hard links"
      cover.BoneInBed(found) =>
        "--bed would leave out bone. With this table, it can be at most {found.boneless_rows}"
      cover.ScanChanged(_) => "the scan changed while it was being measured"
    })
  }
}

fn Inputs.open(self) -> Scan { @open_scan(read_table(@table)) }

fn Inputs.open_scan(self, lookup: Table) -> Scan {
  reading_scan(() => Scan.open(@scan, @is_lit, max_density => lookup.materials(max_density)))
}

// Draws the block from evenly spaced angles around a full turn.
fn draw_frames(scan: Scan, turn: Turn, tilt: Tilt, count: FrameCount) -> List<Frame> {
  drawing = reading_scan(() => render.turntable(scan, turn, tilt, count))
  if scan.uneven_names() is some([a, b, c]) {
    Log.line(
      "fossil: {a}, {b} and {c} aren't evenly numbered, so a slice may be missing or misplaced"
    )
  }

  if drawing.is_all_hidden { warn_all_hidden(reading_scan(() => scan.density_range())) }
  take drawing.frames
}

fn warn_all_hidden(densities: Range) {
  Range { low, high } = densities
  Log.line("fossil: the table hides every sample. This scan's densities are from {low} to {high}")
}

// This has to come before the output is used, or the runtime denies it in a programmer's words.
fn check_way_to(out: Setting) {
  if detours.leaves_missing_folder(out) {
    fail Failure.bad_usage("--out has .. after a folder that doesn't exist")
  }
}

// A scan may be all that's left of a block, so nothing is ever written in its folder.
fn check_output(path: Path, inputs: Inputs) {
  is_input = (io.is_within(path, inputs.scan) or io.is_same_file(path, inputs.table)) catch e {
    fail Failure.write_failed(e.unquoted())
  }

  if is_input {
    fail Failure.bad_usage("--out can't be the table, or be in the scan's folder")
  }

  // Those checks don't follow a broken link, but a save would create the file that it names.
  is_broken_link = (io.stat(path) is none and io.exists(path)) catch e {
    fail Failure.write_failed(e.unquoted())
  }

  if is_broken_link {
    fail Failure.bad_usage("--out can't lead through a broken link")
  }
}

// A picture can be drawn again, so it isn't worth the wait for it to reach the disk.
fn save_picture(path: Path, inputs: Inputs, fill: fn(fn([u8]) fails io.Error) fails io.Error) {
  check_output(path, inputs)
  io.save_with(path, durable: false, fill)
}

// Once saving has begun it's too late to refuse the run, so whatever goes wrong is a failed write.
fn saving(work: fn() fails io.Error | Failure) {
  work() catch e {
    fail Failure.write_failed(match e {
      io.Error(reason) => reason.unquoted()
      Failure(:bad_input(message) | :bad_usage(message) | :write_failed(message)) => message
    })
  }
}

fn draw_one(inputs: Inputs, turn: Turn, tilt: Tilt, out: Setting) {
  scan = inputs.open()
  check_way_to(out)
  check_output("{out}", inputs)
  frames = draw_frames(scan, turn, tilt, 1)
  saving(() => save_picture("{out}", inputs, add => add(png.still(frames[0]))))
}

fn draw_turntable(inputs: Inputs, turn: Turn, tilt: Tilt, count: FrameCount, out: Setting) {
  folder: Path = "{out}"
  names = turntable_names(count)
  check_for_linked_table(folder, names, inputs)
  scan = inputs.open()
  check_way_to(out)
  present = check_folder(folder, names, inputs)
  check_for_old_frames(present, names)
  frames = draw_frames(scan, turn, tilt, count)
  saving(() => {
    io.make_folders(folder)

    // The animation goes first, since it takes the longest.
    _ = cores.map(List.filled_by(count + 1, n => n - 1), n => {
      if n < 0 {
        save_picture("{folder}/{animation_name}", inputs, add => png.animation(frames, add))
      } else {
        save_picture("{folder}/{names[n]}", inputs, add => add(png.still(frames[n])))
      }
    })
  })
}

const animation_name = "turntable.png"

// The frames and then the animation, which is also their order by name.
fn turntable_names(count: FrameCount) -> List<Text> {
  digits = max(3, "{count - 1}".size)
  List.filled_by(count, i => "frame-{i.zero_pad(digits)}.png") + [animation_name]
}

fn measure_cover(inputs: Inputs, rock: u16, bed: Bed, spacing: Spacing, band: Band, out: Setting) {
  folder: Path = "{out}"
  names = Face.all.map(map_name).sorted()
  check_for_linked_table(folder, names, inputs)
  lookup = read_table(inputs.table)
  scan = inputs.open_scan(lookup)
  check_way_to(out)
  _ = check_folder(folder, names, inputs)
  check_bed(bed, scan.format.height)
  check_numbering(scan)
  measured = reading_scan(() => cover.measure(scan, lookup, rock, bed, spacing, band))
    else fail Failure.bad_input(
      "the scan is all air: it has no bone, and nothing as dense as --rock"
        + if bed.rows > 0 { ", above the bed" } else { "" }
    )

  // A read can get the run refused, so this one comes before anything is saved.
  hidden: Range? = if measured.has_bone() { none } else { reading_scan(() => scan.density_range()) }
  saving(() => {
    io.make_folders(folder)
    for face in Face.all {
      save_picture("{folder}/{map_name(face)}", inputs, add => add(png.still(measured.map(face))))
    }

    io.write_stdout(measured.report())
  })

  warn_of_doubts(measured)
  if hidden is some(densities) { warn_all_hidden(densities) }
}

const opposite_faces: List<(Face, Face)> = [(:front, :back), (:left, :right), (:top, :bottom)]

// These are signs that what was measured isn't just the block, or isn't all of it.
fn warn_of_doubts(measured: cover.Measurement) {
  at_edge = Face.all.filter(face => measured.reaches_edge(face))
  if not at_edge.is_empty() {
    warn(
      "the block reaches the scan's edge: {at_edge.map(face => face.name).join(", ")}. Check that "
        + "--rock is above the air's noise, that --bed covers the bed and that the scan is whole"
    )
  }

  splits = opposite_faces.filter(((near, _)) => measured.is_in_pieces(near))
  if not splits.is_empty() {
    directions = splits.map(((near, far)) => "{near.name} to {far.name}").join(", ")
    warn(
      "the block is in pieces: {directions}. "
        + "Check for crumbs, packing, a bed or blank slices, which can make a trim run through bone"
    )
  }
}

fn warn(message: Str) { Log.line("fossil: {system.unquoted_line(message)}") }

fn map_name(face: Face) -> Text { "{face.name}.png" }

fn check_bed(bed: Bed, height: pgm.Side) {
  if bed.rows >= height {
    fail Failure.bad_input("--bed has to be less than the slices' height, which is {height}")
  }
}

fn check_numbering(scan: Scan) {
  some([a, b, c]) = scan.uneven_names() else return

  // A scan that `draw` would refuse gets the same message here.
  reading_scan(() => scan.check())
  fail Failure.bad_input(
    "{a}, {b} and {c} aren't evenly numbered, and a lost slice would make the lengths wrong"
  )
}

// Refuses a folder that mustn't be given these files, and returns the names that it already has.
fn check_folder(folder: Path, names: [Text], inputs: Inputs) -> List<Text> {
  check_output(folder, inputs)
  present = names_already_in(folder)
  for name in names { check_file_in_folder("{folder}/{name}", inputs) }
  present
}

// The runtime may refuse to read through a link out of --out. So if the table is such a link, and
// is one of the files to write, links have to be refused before the inputs are opened.
fn check_for_linked_table(folder: Path, names: [Text], inputs: Inputs) {
  own_name = names.first_where(name => inputs.table.display().ends_with(name)) else return

  // If either can't be looked up, the later checks say why.
  is_link_out = {
    io.stat_no_follow(inputs.table) == io.stat_no_follow("{folder}/{own_name}")
      and links.leads_out(folder, own_name)
  } catch _ {
    false
  }

  if not is_link_out { return }
  for name in names {
    path: Path = "{folder}/{name}"
    found = io.stat_no_follow(path) catch e { fail Failure.write_failed(e.unquoted()) }
    if found?.kind == :link { fail Failure.bad_usage("{path}: {Obstacle.link.message}") }
  }
}

// Refuses the run if what's there mustn't be replaced by a picture.
fn check_file_in_folder(path: Path, inputs: Inputs) {
  fault = obstacle_at(path, inputs) catch e { fail Failure.write_failed(e.unquoted()) }
  if fault is some(obstacle) { fail Failure.bad_usage("{path}: {obstacle.message}") }
}

table Obstacle | message: Str {
  link         | "it's a symbolic link, so remove it or choose another --out"
  table        | "it's the table, so move it or choose another --out"
  scan         | "it's the scan's folder, so move it or choose another --out"
}

fn obstacle_at(path: Path, inputs: Inputs) -> Obstacle? {
  found = try io.stat_no_follow(path)
  if found.kind == :link { return :link }
  if io.is_same_file(path, inputs.table) { return :table }
  if found.kind == :folder and io.is_same_file(path, inputs.scan) { return :scan }
  none
}

fn names_already_in(folder: Path) -> List<Text> {
  io.list_names(folder) catch e {
    if e.reason is :missing { return [] }
    fail Failure.write_failed(e.unquoted())
  }
}

// Frames that were left from a longer turntable would pass for part of this one.
fn check_for_old_frames(present: [Text], names: [Text]) {
  replaced = Set.of(names)
  for name in present {
    if name.starts_with("frame-") and name.ends_with(".png") and not replaced.has(name) {
      fail Failure.bad_usage(
        "--out has frames that this turntable wouldn't replace, such as {name}"
      )
    }
  }
}

fn write_sample(width: Width, folder: Path) {
  io.make_folders(folder)
  if not io.list_names(folder).is_empty() { fail io.error(folder, :not_empty) }
  io.make_folders("{folder}/scan")
  specimen = Specimen(width)
  _ = cores.map(List.filled_by(specimen.depth, z => z), z => {
    io.save("{folder}/scan/slice-{z}.pgm", specimen.slice_file(z), durable: false)
  })

  io.save("{folder}/bone.txt", sample.bone_table)
  io.save("{folder}/ghost.txt", sample.ghost_table)
}

spec fn is_apart_from_inputs(path: Path, command: Command) -> Bool {
  match command {
    :draw(scan, table, _) | :turntable(scan, table, _) | :cover(scan, table, _) => {
      io.is_within(path, scan.path()) returned false
        and io.is_same_file(path, table.path()) returned false
        and (io.stat(path) returned some(_) or io.exists(path) returned false)
    }
    :sample(_) => false
  }
}

fn run(command: Command) {
  // No picture is saved until its path has been checked against the inputs.
  claim before io.save_with(saved, _, _) { check_output(path: saved) returned _ }

  // That is, the system has said that it's neither in the command's scan nor its table, and that it
  // isn't a broken link.
  claim before io.save_with(saved, _, _) { is_apart_from_inputs(saved, command) }
  claim before io.make_folders(made, _) {
    command is :sample(_) or is_apart_from_inputs(made, command)
  }

  // Drawing and measuring change files in no other way.
  claim before io.save(_, _, _) { command is :sample(_) }
  claim never uses files except [files.read, io.save_with, io.make_folders, io.save]

  // Nothing is saved from a scan or a table that was refused.
  claim before io.save_with(_, _, _) {
    transfer.parse returned _ and (render.turntable returned _ or cover.measure returned some(_))
  }

  // A report is only printed for evenly numbered slices, and after six saves that all succeeded.
  claim before io.write_stdout(_) {
    Scan.uneven_names returned none and io.save_with.calls.size == 6 and not (io.save_with failed _)
  }

  // `cover` only warns once its maps and its report are out, and then it can't fail.
  claim before Log.line(_) { command is not :cover(_, _, _) or io.write_stdout returned _ }
  claim if command is :cover(_, _, _) and fails { Log.line never called }

  // A run that's refused, for whatever reason, hasn't even tried to change a file.
  claim if fails :bad_input(_) | :bad_usage(_) {
    io.make_folders never called and io.save_with never called and io.save never called
  }

  // An output is only compared with inputs that have opened, so it isn't blamed for their faults.
  claim before check_output(_, _) { transfer.parse returned _ and Scan.open returned _ }

  match command {
    :draw(scan, table, options) => {
      inputs = Inputs { scan: scan.path(), table: table.path(), is_lit: options.light }
      draw_one(inputs, options.turn, options.tilt, options.out.setting())
    }
    :turntable(scan, table, options) => {
      inputs = Inputs { scan: scan.path(), table: table.path(), is_lit: options.light }
      draw_turntable(inputs, options.turn, options.tilt, options.frames, options.out.setting())
    }
    :cover(scan, table, options) => {
      inputs = Inputs { scan: scan.path(), table: table.path(), is_lit: false }
      measure_cover(
        inputs,
        options.rock,
        options.bed,
        options.spacing,
        options.band,
        options.out.setting(),
      )
    }
    :sample(options) => {
      check_way_to(options.out.setting())
      write_sample(options.width, options.out.path()) catch e {
        fail Failure.write_failed(e.unquoted())
      }
    }
  }
}

fn report_error(exit_code: u8, message: Str) -> u8 {
  io.report(exit_code, "fossil: {system.unquoted_line(message)}")
}

fn main() -> u8 {
  command = cli.read<Command>("fossil") catch e { return cli.report(e) }
  run(command) catch failure {
    return match failure {
      :bad_input(message) => report_error(1, message)
      :bad_usage(message) => report_error(2, message)
      :write_failed(message) => report_error(3, message)
    }
  }

  0
}
