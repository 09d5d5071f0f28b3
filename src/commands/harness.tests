// Runs the real main on a simulated machine, for the tests of the commands.
import file_details
import io
import system
import server/scenarios { CommandResult, run_command, write_file }
import ../blend { Color }
import ../fixtures { Picture }
import ../main
import ../png

// The densities are letters: a is rock, h is half-clear red, and x is solid blue.
pub const lookup = "97 0\n104 0.5 200 0 0\n120 1 0 0 100\n"

pub fn with_tool(scene: fn()) {
  files: [(Str, [u8])] = [
    ("table", lookup.bytes),
    ("scan/s9.pgm", "P5 3 1 255 ahx".bytes),
    ("scan/s10.pgm", "P5 3 1 255 axh".bytes),
    ("scan/notes.txt", "Found in the east trench".bytes),
  ]

  scenarios.run(main.main, autostart: false, files: files, scene)
}

// In these blocks . is air, R and a are rock, and b and x are bone.
pub fn with_block(header: Str, slices: [Str], scene: fn()) {
  with_tool(() => {
    write_file("table", "97 0\n120 1\n")
    for z, body in slices { write_file("block/s{z + 1}.pgm", "P5 {header} 255 {body}") }
    scene()
  })
}

pub fn run_cover(options: Str) -> CommandResult {
  run_command("cover block table -o maps {options}")
}

// Returns how the run ended, once it's known to have changed nothing.
pub fn run_harmlessly(command: Str) -> CommandResult {
  before = all_files()
  outcome = run_command(command)
  expect all_files() == before
  outcome
}

pub fn on_machine<T>(work: fn() -> T) -> T { scenarios.main_host().run_function(work) }

pub fn make_link(target: Str, at: Str) {
  on_machine(() => file_details.make_symlink(system.any_path(target), system.any_path(at)))
}

pub fn names_in(folder: Path) -> List<Text> { on_machine(() => io.list_names(folder)) }

pub fn all_files() -> List<(Text, io.Stat)> {
  on_machine(() => io.walk(".", _ => true)).map(entry => (entry.name, entry.stat))
}

pub const map_names: List<Text> = [
  "back.png", "bottom.png", "front.png", "left.png", "right.png", "top.png",
]

pub fn row_of(pixels: List<Color>) -> List<u8> {
  png.still(fixtures.frame_of(Picture { width: pixels.size, height: 1, pixels }))
}

// The ways that a run can end, other than a silent success, which is `CommandResult {}`.
pub fn refusal(exit_code: u8, message: Text) -> CommandResult {
  require exit_code != 0

  CommandResult { exit_code, stderr: stderr_of([message]) }
}

pub fn success_with(warning: Text) -> CommandResult {
  CommandResult { stderr: stderr_of([warning]) }
}

pub fn report_of(warnings: [Text], lines: [Str]) -> CommandResult {
  CommandResult { stdout: lines.join("\n") + "\n", stderr: stderr_of(warnings) }
}

fn stderr_of(messages: [Text]) -> Text { messages.map(message => "fossil: {message}\n").join("") }
