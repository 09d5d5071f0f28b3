// Tells whether a path has .. after a folder that doesn't exist.
import io
import system { Setting }

// Any other fault in the path is left to be reported when it's used.
pub fn leaves_missing_folder(path: Setting) -> Bool {
  var way: Setting = "", has_name = false
  for part in path.split_settings("/") {
    if part == ".." and has_name and is_missing("{path}") and is_missing_folder(way) { return true }
    if part.path_text() is not "" | "." | ".." { has_name = true }
    way = "{way}{part}/"
  }

  false
}

// Linux takes no longer path.
const max_path_bytes = 4095

// The limits don't let the program look up a folder on the way to its output. But they judge a path
// by where it leads, and always allow /dev/null. So this looks that up by way of the folder, which
// ends in a slash, and then the root. `stet check` can't trace such a path, and warns of it.
fn is_missing_folder(folder: Setting) -> Bool {
  var root: Setting = "{folder}../"
  while root.path_text().size + "../dev/null".size <= max_path_bytes { root = "{root}../" }
  is_missing("{root}dev/null")
}

fn is_missing(path: Path) -> Bool {
  _ = io.real_path(path) catch e { return e.reason is :missing }
  false
}
