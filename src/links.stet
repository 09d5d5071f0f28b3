// Tells whether a symbolic link leads out of its folder. Stet's runtime is what keeps a read inside
// the folder, but whenever it has to, even for `file_details.resolve_inside`, it prints advice
// that's meant for a programmer. So this works out its answer first, without leaving the folder.
import file_details
import io
import system

// Linux takes a longer chain for a loop.
const max_links = 40

// A link leads out if it leaves the folder at any step, even if it comes back or is broken.
pub fn leads_out(folder: Path, name: Str) -> Bool {
  var here: Parts = [], ahead: Parts = [name], link_count = 0
  while not ahead.is_empty() and link_count <= max_links {
    part = ahead.remove(0)
    if part == ".." {
      if here.pop() is none { return true }
      continue
    }

    here.push(part)
    path = folder.inside(here.join("/")) else panic("each part is a plain name")
    kind = io.stat_no_follow(path)?.kind
    if kind == :folder { continue }
    if kind != :link { return false }

    link_count += 1
    target = parts_of(system.decode_file_name(file_details.link_target(path)))
    if is_absolute(target) {
      below = parts_below(folder, target) else return true
      here.clear()
      ahead = below + ahead
    } else {
      _ = here.pop()
      ahead = target + ahead
    }
  }

  false
}

// The names in a path. An absolute path's first is "/".
type Parts = List<Text>

fn is_absolute(parts: Parts) -> Bool { parts is ["/", ..] }

fn parts_of(path: Str) -> Parts {
  var parts: Parts = if path.starts_with("/") { ["/"] } else { [] }
  for part in path.split('/') {
    if part is not "" | "." { parts.push(part) }
  }

  parts
}

expect parts_of("//a/./../b/") == ["/", "a", "..", "b"] and parts_of("./") == []

// An absolute target only stays in the folder if it starts with the folder's real path.
fn parts_below(folder: Path, target: Parts) -> Parts? {
  start = parts_of(io.real_path(folder))
  if target.first_items(start.size) == start { copy target[start.size..] } else { none }
}
