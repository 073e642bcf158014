// Tells whether a place is an input, holds one, or is on the way to one.
import cli
import io
import /src/description { ChipLine }
import /src/options { Options }
import ./places { holds_link, is_given_by_link, is_link, is_outside, lies_in }

pub fn chip_path(folder: cli.File, name: Str) -> Path { "{folder.path()}/{name}" }

pub spec fn is_no_input(path: Path, options: Options) -> Bool {
  is_apart(path, options.rom)
    and is_apart(path, options.checks)
    and if options.original is some(original) { is_apart(path, original) }
}

spec fn is_apart(path: Path, input: cli.File) -> Bool {
  io.is_same_file(path, input.path()) returned false
}

pub fn is_input(place: Path, options: Options) -> Bool {
  claim if succeeds and not result { is_no_input(place, options) }

  for input in options.inputs() {
    if io.is_same_file(place, input.path()) { return true }
  }

  false
}

pub spec fn is_chip_outside(name: Str, options: Options, out: Path) -> Bool {
  is_outside(chip_path(options.rom, name), out)
    and if options.original is some(folder) { is_outside(chip_path(folder, name), out) }
}

// Each chip is asked about, since it may be a link into `place` from a folder that's outside it.
pub fn holds_input(place: Path, options: Options, lines: [ChipLine]) -> Bool {
  claim if succeeds and not result { is_outside(options.checks.path(), place) }
  claim if succeeds and not result {
    every line in lines { is_chip_outside(line.socket.name, options, place) }
  }

  lies_in(options.checks.path(), place)
    or holds_chip(place, options.rom, lines)
    or (options.original is some(folder) and holds_chip(place, folder, lines))
}

fn holds_chip(place: Path, folder: cli.File, lines: [ChipLine]) -> Bool {
  claim if succeeds and not result {
    every line in lines { is_outside(chip_path(folder, line.socket.name), place) }
  }

  for line in lines {
    if lies_in(chip_path(folder, line.socket.name), place) { return true }
  }

  false
}

// An input may also be reached by way of a link in `place`, though it lies elsewhere. The program
// may not read the folders on that way, so it can't tell which links are on it.
pub fn may_lead_through(place: Path, options: Options, lines: [ChipLine]) -> Bool {
  has_linked_chip = options.folders().any(folder => {
    not is_link(place)
      and io.is_within(place, folder.path())
      and lines.any(line => is_link(chip_path(folder, line.socket.name)))
  })

  (has_linked_chip or options.inputs().any(is_given_by_link)) and holds_link(place)
}
