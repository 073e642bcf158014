// Writes an accepted ROM, or its chips, to --out. No other module may change a file.
import file_trees
import io
import system
import /src/board { Board }
import /src/exits { Failure }
import /src/job { Job }
import ./endings { folder_text }

pub spec fn was_saved() -> Bool { io.save returned _ or save_chips returned _ }

pub fn save(job: Job, rom: [u8], path: Path, may_replace: Bool) {
  proved require job.accepts(rom)

  if job.board.is_set() {
    save_chips(job.board, rom, path, may_replace)
  } else {
    io.save(path, rom)
  }
}

// The folder is filled under another name, and then renamed, so it appears whole or not at all.
// An old folder is swapped with it, and only then removed.
fn save_chips(board: Board, rom: [u8], folder: Path, may_replace: Bool) {
  claim before file_trees.save_tree_with(path, _, _) { identical(path, folder) }
  claim before file_trees.save_tree_with(_, given, _) { given.replace_target == may_replace }
  claim before add_chips(_, added, source) { added == board and source == rom }
  claim if succeeds { file_trees.save_tree_with returned _ }

  options = system.TreeOptions {
    max_total_bytes: rom.size,
    max_entries: board.chips.size,
    mode: 0o666,
    replace_target: may_replace,
  }

  file_trees.save_tree_with(
    folder,
    options,
    (edit tree) => add_chips(edit tree, board, rom),
  ) catch e {
    fail Failure { exit: :write_failed, message: "\"{folder_text(folder)}\": {e}" }
  }
}

fn add_chips(edit tree: file_trees.TreeWriter, board: Board, rom: [u8]) {
  require rom.size == board.rom_size()
  claim before add_file(_, name, bytes) {
    any chip in board.chips { name == chip.socket.name and bytes == chip.bytes(rom) }
  }

  claim if succeeds {
    every chip in board.chips {
      any add_file(_, name, bytes) returned _ {
        name == chip.socket.name and bytes == rom[chip.span.start..chip.span.end]
      }
    }
  }

  for chip in board.chips { add_file(edit tree, chip.socket.name, chip.bytes(rom)) }
}

fn add_file(edit tree: file_trees.TreeWriter, name: Str, bytes: [u8]) {
  tree.add_file(name, add => add(bytes))
}
