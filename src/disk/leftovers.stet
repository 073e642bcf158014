// A save that's killed leaves a leftover beside --out, and the next save to that name removes it.
// One ROM's is the file .NAME.….saving~, and a set's is the folder .partial-tree-of-NAME. This
// tells whether an input would go with it.
import cli
import file_trees
import io
import /src/board { Socket }
import /src/description { ChipLine }
import /src/options { Options }
import ./endings { folder_above, folder_name }
import ./inputs { chip_path, holds_input, is_chip_outside, may_lead_through }
import ./places { holds_link, is_link, is_outside, real_names }

// The library keeps this many bytes of NAME in the name of a ROM's leftover.
const longest_name_in_rom_leftover = 200

// The leftover of a set with a longer NAME is called by a hash, which only the library knows.
const longest_name_in_set_leftover = 238

pub fn rom_save_removes_input(out: Path, options: Options) -> Bool {
  name = out.name() else return false
  prefix = concat([".", name.bytes, "."]).first_items(1 + longest_name_in_rom_leftover)
  options.inputs().any(input => {
    // If `out` is a link, the file that's saved may have any name.
    real_names(input.path()).last() is some(own)
      and is_leftover_name(own)
      and (own.bytes.starts_with(prefix) or is_link(out))
  })
}

// A link that has the leftover's name isn't cleared: the save fails instead.
pub spec fn may_clear_leftover(out: cli.File, options: Options, sockets: [Socket]) -> Bool {
  any leftover_of(given) returned found {
    identical(given, out)
      and if found is some(leftover) {
        is_link(leftover) returned true
          or (is_outside(options.checks.path(), leftover)
            and every socket in sockets { is_chip_outside(socket.name, options, leftover) })
      }
  }
}

pub fn set_save_removes_input(out: cli.File, options: Options, lines: [ChipLine]) -> Bool {
  claim if succeeds and not result {
    may_clear_leftover(out, options, lines.map(line => line.socket))
  }

  if leftover_of(out) is some(leftover) {
    (not is_link(leftover) and holds_input(leftover, options, lines))
      or may_lead_through(leftover, options, lines)
  } else {
    folder_name(out).size > longest_name_in_set_leftover
      and has_input_in_any_leftover(options, lines)
  }
}

pub fn set_leftover_holds_link(out: cli.File) -> Bool {
  leftover_of(out) is some(leftover) and holds_link(leftover)
}

// Returns the leftover beside a set's folder, if there is one and its name can be told.
fn leftover_of(out: cli.File) -> Path? {
  name = folder_name(out)
  if name is "" | "." | ".." or name.size > longest_name_in_set_leftover { return none }
  leftover: Path = "{folder_above(out)}/.partial-tree-of-{name}"
  if io.exists(leftover) { leftover } else { none }
}

fn has_input_in_any_leftover(options: Options, lines: [ChipLine]) -> Bool {
  options.inputs()
      .any(input => input.text().contains(".partial-tree-") or lies_in_any_leftover(input.path()))
    or options.folders().any(folder => {
      lines.any(line => lies_in_any_leftover(chip_path(folder, line.socket.name)))
    })
}

fn lies_in_any_leftover(input: Path) -> Bool { real_names(input).any(is_leftover_name) }

fn is_leftover_name(name: Text) -> Bool { file_trees.is_unfinished(name) }
