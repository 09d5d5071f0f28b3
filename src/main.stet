// Runs the command that's asked for. The claims here are the rules that all the commands keep.
import cli
import io
import ./commands/drawing
import ./commands/inputs { Inputs }
import ./commands/measuring
import ./commands/options { Command }
import ./commands/outputs { check_output }
import ./commands/sampling
import ./cover/cover
import ./render
import ./stack { Scan }
import ./transfer

spec fn is_apart_from_inputs(path: Path, command: Command) -> Bool {
  match command {
    :draw(scan, table, _) | :turntable(scan, table, _) | :cover(scan, table, _) => {
      io.is_within(path, scan.path()) returned false
        and io.is_same_file(path, table.path()) returned false
        and (io.stat(path) returned some(_) or io.exists(path) returned false)
    }
    :sample(_) => false
  }
}

fn run(command: Command) {
  // No picture is saved until its path has been checked against the inputs.
  claim before io.save_with(saved, _, _) { check_output(path: saved) returned _ }

  // That is, the system has said that it's neither in the command's scan nor its table, and that it
  // isn't a broken link.
  claim before io.save_with(saved, _, _) { is_apart_from_inputs(saved, command) }
  claim before io.make_folders(made, _) {
    command is :sample(_) or is_apart_from_inputs(made, command)
  }

  // Drawing and measuring change files in no other way.
  claim before io.save(_, _, _) { command is :sample(_) }
  claim never uses files except [files.read, io.save_with, io.make_folders, io.save]

  // Nothing is saved from a scan or a table that was refused.
  claim before io.save_with(_, _, _) {
    transfer.parse returned _ and (render.turntable returned _ or cover.measure returned _)
  }

  // A report is only printed for evenly numbered slices, and after six saves that all succeeded.
  claim before io.write_stdout(_) {
    Scan.uneven_names returned none and io.save_with.calls.size == 6 and not (io.save_with failed _)
  }

  // `cover` only warns once its maps and its report are out, and then it can't fail.
  claim before Log.line(_) { command is not :cover(_, _, _) or io.write_stdout returned _ }
  claim if command is :cover(_, _, _) and fails { Log.line never called }

  // A run that's refused, for whatever reason, hasn't even tried to change a file.
  claim if fails :bad_input(_) | :bad_usage(_) {
    io.make_folders never called and io.save_with never called and io.save never called
  }

  // An output is only compared with inputs that have opened, so it isn't blamed for their faults.
  claim before check_output(_, _) { transfer.parse returned _ and Scan.open returned _ }

  // --out is taken from the options here, since `stet check` can't trace it from any further down.
  match command {
    :draw(scan, table, options) =>
      drawing.draw(Inputs(scan, table, options.light), options, options.out.setting())
    :turntable(scan, table, options) =>
      drawing.turntable(Inputs(scan, table, options.light), options, options.out.setting())
    :cover(scan, table, options) =>
      measuring.measure_cover(Inputs(scan, table), options, options.out.setting())
    :sample(options) => sampling.write_sample(options, options.out.setting())
  }
}

pub fn main() -> u8 {
  command = cli.read<Command>("fossil") catch e { return cli.report(e) }
  run(command) catch failure { return failure.report() }
  0
}
