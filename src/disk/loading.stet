// Reads the files that the options name, and makes the job.
import cli
import io
import /src/board { Board }
import /src/description { ChipLine, Description }
import /src/exits { Failure, bad_input }
import /src/job { Job }
import /src/options { Options }
import ./destination { is_apart_from_report, may_take_set, sockets_of }
import ./inputs { chip_path, is_no_input }
import ./places { links_out }

pub fn load(options: Options) -> Job {
  claim if succeeds and options.out is some(out) {
    if result.board.is_set() {
      may_take_set(out, options, sockets_of(result.board))
    } else {
      is_no_input(out.path(), options) and is_apart_from_report(out.path())
    }
  }

  claim before load_rom(given) { identical(given, options) }
  claim before load_set(given, text, lines) {
    identical(given, options)
      and (any io.read_text(path) returned read {
        identical(path, options.checks.path()) and read == text
      })
      and any description.chip_lines(parsed) returned found { parsed == text and found == lines }
  }

  claim if succeeds {
    (any load_rom(_) returned job { job == result })
      or any load_set(_, _, _) returned job { job == result }
  }

  if is_folder(options.rom) {
    text = io.read_text(options.checks.path())
    lines = description.chip_lines(text)
    if not lines.is_empty() { return load_set(options, text, lines) }
  }

  load_rom(options)
}

fn is_folder(file: cli.File) -> Bool { io.stat(file.path())?.kind == :folder }

fn not_a_folder(file: cli.File) -> Failure {
  bad_input("{file.text()} isn't a folder, but the description has chip lines")
}

fn load_rom(options: Options) -> Job {
  claim if succeeds { not result.board.is_set() }
  claim if succeeds and options.out is some(out) { is_no_input(out.path(), options) }
  claim if succeeds and options.out is some(out) { is_apart_from_report(out.path()) }
  claim if succeeds {
    any io.read(path) returned rom { identical(path, options.rom.path()) and result.rom == rom }
  }

  // All that was read from the description and the original reaches the job.
  claim if succeeds {
    any io.read_text(path) returned text {
      identical(path, options.checks.path())
        and any description.parse(parsed, _, _) returned described {
          parsed == text and is_loaded_from(result, described, options.original)
        }
    }
  }

  if options.out is some(out) { destination.refuse_for_rom(out.path(), options) }

  rom = io.read(options.rom.path())
  text = io.read_text(options.checks.path())
  if not description.chip_lines(text).is_empty() { fail not_a_folder(options.rom) }

  described = description.parse(text, rom.size)
  original_file = options.original else return Job.new(rom, none, described)
  original = io.read(original_file.path())
  if original.size != rom.size {
    fail bad_input("the ROM's size is {rom.size}, but the original's is {original.size}")
  }

  Job.new(rom, original, described)
}

spec fn is_loaded_from(job: Job, described: Description, original_file: cli.File?) -> Bool {
  if original_file is some(file) {
    any io.read(path) returned original {
      identical(path, file.path()) and job.original == original and job.obeys(described)
    }
  } else {
    job.original is none and job.obeys(described)
  }
}

fn load_set(options: Options, text: Str, lines: [ChipLine]) -> Job {
  claim if succeeds and options.out is some(out) {
    may_take_set(out, options, sockets_of(result.board))
  }

  // All that was read from the description and the two folders reaches the job.
  claim if succeeds {
    result.board.chips.size == lines.size
      and (every at, line in lines { result.board.chips[at].socket == line.socket })
      and any description.parse(parsed, _, _) returned described {
        parsed == text and result.obeys(described)
      }
  }

  claim if succeeds { is_joined_from(options.rom, result.board, result.rom) }
  claim if succeeds {
    if options.original is some(folder) {
      result.original is some(original) and is_joined_from(folder, result.board, original)
    } else {
      result.original is none
    }
  }

  if options.original is some(folder) and not is_folder(folder) { fail not_a_folder(folder) }
  for folder in options.folders() { refuse_links_out(folder, lines) }
  if options.out is some(out) { destination.refuse_for_set(out, options, lines) }

  var rom = List<u8>(), board = Board.new()
  for line in lines {
    invariant is_joined_from(options.rom, board, rom)

    name = line.socket.name
    bytes = read_chip(options.rom, name)
    if bytes.is_empty() { fail bad_input("{name} is empty") }
    line.place(bytes.size, edit board)
    rom.append(bytes)
  }

  prove every at, chip in board.chips { chip.socket == lines[at].socket }
  prove sockets_of(board) == lines.map(line => line.socket)

  described = description.parse(text, rom.size, board)
  folder = options.original else return Job.new(rom, none, described)
  Job.new(rom, read_originals(folder, board), described)
}

// The runtime wouldn't follow such a link either, but any call that tries prints advice for
// programmers.
fn refuse_links_out(folder: cli.File, lines: [ChipLine]) {
  for line in lines {
    // If the links can't be read, then nor can the chip, and reading it will say why.
    if (links_out(folder, line.socket.name) catch _ { false }) {
      fail bad_input("{chip_path(folder, line.socket.name).display()} links out of its folder")
    }
  }
}

spec fn is_joined_from(folder: cli.File, board: Board, rom: [u8]) -> Bool {
  rom.size == board.rom_size() and every chip in board.chips {
    any read_chip(source, name) returned bytes {
      identical(source, folder)
        and name == chip.socket.name
        and bytes == rom[chip.span.start..chip.span.end]
    }
  }
}

fn read_originals(folder: cli.File, board: Board) -> List<u8> {
  claim if succeeds { is_joined_from(folder, board, result) }

  var original = List<u8>()
  for chip in board.chips {
    name = chip.socket.name
    bytes = read_chip(folder, name)
    if bytes.size != chip.span.size() {
      fail bad_input("{name}'s size is {chip.span.size()}, but the original's is {bytes.size}")
    }

    original.append(bytes)
  }

  original
}

fn read_chip(folder: cli.File, name: Str) -> List<u8> { io.read(chip_path(folder, name)) }
