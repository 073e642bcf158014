// Asks the system where a path really leads, however it's spelled.
import cli
import file_details
import io
import system

pub spec fn is_outside(input: Path, out: Path) -> Bool {
  io.is_within(input, out) returned false or is_nameless(input) returned true
}

pub fn lies_in(input: Path, place: Path) -> Bool {
  io.is_within(input, place) catch e {
    if not is_nameless(input) { fail e }
    false
  }
}

// /dev/fd/N may be a shell's pipe, or a file that's been removed. Neither has a path to compare.
fn is_nameless(input: Path) -> Bool {
  file_details.metadata(input, follow: true) is some(file)
    and (file.kind == :pipe or file.links == 0)
}

// Returns the names on the way from the root, with links resolved. A pipe has none.
pub fn real_names(input: Path) -> List<Text> {
  if is_nameless(input) { return [] }
  names_in(io.real_path(input))
}

fn names_in(path: Str) -> List<Text> {
  path.split('/').filter(name => name is not "" | ".").map(name => copy name)
}

pub fn is_link(path: Path) -> Bool { io.stat_no_follow(path)?.kind == :link }

pub fn holds_link(place: Path) -> Bool {
  match io.stat_no_follow(place)?.kind {
    some(:folder) => io.walk(place, _ => true).any(entry => entry.stat.kind == :link)
    some(:link) => true
    else => false
  }
}

// Without a link, the names that were given are the last of the real ones.
pub fn is_given_by_link(input: cli.File) -> Bool {
  real = real_names(input.path())
  given = names_in(input.text())
  below = given[given.find_where(name => name != "..") else given.size..]
  not real.is_empty() and (is_link(input.path()) or not real.ends_with(below))
}

const most_links_followed = 40  // Linux takes any more for a loop.

// Follows the chip's name as the system would, and stops at the first step out of the folder.
pub fn links_out(folder: cli.File, chip: Str) -> Bool {
  var reached = List<Text>(), ahead: List<Text> = [chip], link_count = 0
  while link_count <= most_links_followed and ahead.pop() is some(name) {
    if name == ".." {
      if reached.pop() is none { return true }
      continue
    }

    reached.push(name)
    path = folder.path().inside(reached.join("/")) else panic("each name is a plain one")
    if not is_link(path) { continue }

    _ = reached.pop()
    target = system.decode_file_name(file_details.link_target(path))
    var names = names_in(target)
    if target.starts_with("/") {
      var top = real_names(folder.path())
      if folder.text().starts_with("/") and not names.starts_with(top) {
        top = names_in(folder.text())
      }

      if not names.starts_with(top) { return true }
      names.remove_range(0, top.size)
      reached.clear()
    }

    ahead.append(names.reversed())
    link_count += 1
  }

  false
}
