// Tells whether a path from the command line has .. after a folder that doesn't exist.
import io
import system { Setting }

// The limits in package.stet deny a lookup of the folders on the way, so this only asks about the
// whole path. Any other fault in it is left to be reported when it's used.
pub fn leaves_missing_folder(path: Setting) -> Bool {
  // Without the slash, a path such as old/../new/. would seem to lead nowhere too.
  has_dots_after_name(path.path_text()) and is_missing("{path}") and leads_nowhere("{path}/")
}

fn has_dots_after_name(path: Str) -> Bool {
  parts = path.split('/').list()
  first_name = parts.find_where(part => part is not "" | "." | "..") else return false
  parts[first_name..].has("..")
}

expect has_dots_after_name("/a/./../b") and has_dots_after_name("../a/..")
expect not has_dots_after_name(".././../a/..b") and not has_dots_after_name("/..")

fn is_missing(path: Path) -> Bool {
  _ = io.real_path(path) catch e { return e.reason is :missing }
  false
}

// A path that has yet to be made still has a place, and so lies within itself. One that goes up
// from a missing folder has none. The runtime may print a denial of its own as it finds that out.
fn leads_nowhere(path: Path) -> Bool {
  _ = io.is_within(path, path) catch e { return e.reason is :invalid | :denied }
  false
}
