// The commands `draw` and `turntable`.
import cores
import io
import system { Setting }
import ../png { Frame }
import ../render { FrameCount }
import ../stack { Scan }
import ../view { Tilt, Turn }
import ./failure { Failure }
import ./inputs { Inputs, reading_scan }
import ./options { DrawOptions, TurntableOptions }
import ./outputs { save_picture, saving }
import ./warnings

pub fn draw(inputs: Inputs, options: DrawOptions, out: Setting) {
  scan = outputs.open_for_output(inputs, out).scan
  frames = draw_frames(scan, options.turn, options.tilt, 1)
  saving(() => save_picture("{out}", inputs, add => add(png.still(frames[0]))))
}

pub fn turntable(inputs: Inputs, options: TurntableOptions, out: Setting) {
  folder: Path = "{out}"
  names = turntable_names(options.frames)
  (opened, present) = outputs.open_for_folder(inputs, out, names)
  check_for_old_frames(present, names)
  frames = draw_frames(opened.scan, options.turn, options.tilt, options.frames)

  // The animation goes first, since it takes the longest.
  files = [TurntableFile.animation] + List.filled_by(frames.size, n => TurntableFile.frame(n))
  saving(() => {
    io.make_folders(folder)
    _ = cores.map(files, file => match file {
      :animation =>
        save_picture("{folder}/{animation_name}", inputs, add => png.animation(frames, add))
      :frame(n) => save_picture("{folder}/{names[n]}", inputs, add => add(png.still(frames[n])))
    })
  })
}

type TurntableFile = animation | frame(Size)

const animation_name = "turntable.png"

// The frames and then the animation, which is also their order by name.
fn turntable_names(count: FrameCount) -> List<Text> {
  digits = max(3, "{count - 1}".size)
  List.filled_by(count, i => "frame-{i.zero_pad(digits)}.png") + [animation_name]
}

// Frames that were left from a longer turntable would pass for part of this one.
fn check_for_old_frames(present: [Text], names: [Text]) {
  replaced = Set.of(names)
  for name in present {
    if name.starts_with("frame-") and name.ends_with(".png") and not replaced.has(name) {
      fail Failure.bad_usage(
        "--out has frames that this turntable wouldn't replace, such as {name}"
      )
    }
  }
}

// Draws the block from evenly spaced angles around a full turn.
fn draw_frames(scan: Scan, turn: Turn, tilt: Tilt, count: FrameCount) -> List<Frame> {
  drawn = reading_scan(() => render.turntable(scan, turn, tilt, count))
  if scan.uneven_names() is some([a, b, c]) { warnings.uneven_numbers(a, b, c) }
  if drawn.is_all_hidden {
    warnings.all_hidden(reading_scan(() => scan.density_range()))
  }

  take drawn.frames
}
