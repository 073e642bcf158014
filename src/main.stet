// The command: reads the files, balances the ROM, and prints or saves the result.
import cli
import io
import system
import ./balance { Outcome }
import ./board { Board, Socket }
import ./description { ChipLine, Description, Mistake }
import ./disk/destination { is_apart_from_report, may_take_set }
import ./disk/inputs { chip_path, is_no_input }
import ./disk/places { folder_path, links_out }
import ./disk/saving { save, was_saved }
import ./exits { Exit, Failure, bad_input }
import ./job { Job }
import ./options { Options }
import ./report
import ./rounds

// `save` is the only way to write a file, and its callers have to prove that the ROM was accepted.
claim never uses files except [files.read, save]

fn main() -> u8 {
  claim if result == 1 { is_shown_impossible() }

  // Only a ROM that passes ends with 0, apart from `--help`, which `cli.read` fails for.
  claim if result == 0 { cli.read failed or run returned :passes }

  options = cli.read<Options>("rombalance", reject_repeats: true) catch e { return cli.report(e) }
  exit = run(options) catch failure {
    return io.report(failure.exit.code, "rombalance: {system.unquoted_line(failure.message)}")
  }

  exit.code
}

// A whole search for some of the loaded job's checks has run to its end, and found nothing.
spec fn is_shown_impossible() -> Bool {
  any load(_) returned job {
    any rounds.changes_for(goals, cells, _, _, _) returned none {
      rounds.is_whole_search(job, goals, cells)
    }
  }
}

fn run(options: Options) -> Exit fails Failure {
  claim if succeeds and result == :impossible { is_shown_impossible() }

  // All that's printed is the report on a sound outcome, for the job that was loaded.
  claim if succeeds {
    any load(_) returned job {
      any deliver(delivered, outcome, _, _) returned _ {
        delivered == job
          and outcome.is_sound(job)
          and outcome.has_grounds(job)
          and result == exit_for(outcome)
          and io.printed() is some(printed)
          and report.tells(printed, job, outcome)
      }
    }
  }

  claim before load(given) { identical(given, options) }
  claim before io.save(path, _) { is_no_input(path, options) }
  claim before io.save(path, _) { is_apart_from_report(path) }

  // The ROM goes to `--out` and nowhere else, and a run can't pass without having saved it there.
  claim before io.save(path, _) { options.out is some(out) and identical(path, out.path()) }
  claim before saving.save_chips(board, _, path, may_replace) {
    options.out is some(out)
      and identical(path, folder_path(out))
      and may_replace == options.replace
      and may_take_set(out, options, sockets_of(board))
  }

  claim if succeeds and result == :passes and options.out is not none { was_saved() }

  // A run that finds no patch costs nothing that was at `--out`.
  claim if succeeds and result != :passes { save never called }

  deadline = Clock.monotonic() + options.time_limit
  job = load(options) catch e {
    fail match e {
      Failure(failure) => failure
      io.Error(reason) => destination.refusal_behind(reason, options) else bad_input("{reason}")
      Mistake(mistake) => {
        line = if mistake.line_number is some(number) { ":{number}" } else { "" }
        bad_input("{options.checks.text()}{line}: {mistake.message}")
      }
    }
  }

  outcome = balance.balance(job, deadline)
  deliver(job, outcome, destination_of(options, job), options.replace) catch io.Error(e) {
    fail Failure { exit: :write_failed, message: "{e}" }
  }

  exit_for(outcome)
}

fn destination_of(options: Options, job: Job) -> Path? {
  out = try options.out
  if job.board.is_set() { folder_path(out) } else { out.path() }
}

fn exit_for(outcome: Outcome) -> Exit {
  claim (result == :passes) == (outcome is not :unsolved(_))
  claim (result == :impossible) == (outcome is :unsolved(unsolved) and unsolved.conflicts.size > 0)

  match outcome {
    :already_passes | :balanced(_) => :passes
    :unsolved(unsolved) => if unsolved.conflicts.is_empty() { :timed_out } else { :impossible }
  }
}

fn load(options: Options) -> Job {
  claim if succeeds and options.out is some(out) {
    if result.board.is_set() {
      may_take_set(out, options, sockets_of(result.board))
    } else {
      is_no_input(out.path(), options) and is_apart_from_report(out.path())
    }
  }

  claim before load_rom(given) { identical(given, options) }
  claim before load_set(given, text, lines) {
    identical(given, options)
      and (any io.read_text(path) returned read {
        identical(path, options.checks.path()) and read == text
      })
      and any description.chip_lines(parsed) returned found { parsed == text and found == lines }
  }

  claim if succeeds {
    (any load_rom(_) returned job { job == result })
      or any load_set(_, _, _) returned job { job == result }
  }

  if is_folder(options.rom) {
    text = io.read_text(options.checks.path())
    lines = description.chip_lines(text)
    if not lines.is_empty() { return load_set(options, text, lines) }
  }

  load_rom(options)
}

fn is_folder(file: cli.File) -> Bool { io.stat(file.path())?.kind == :folder }

fn not_a_folder(file: cli.File) -> Failure {
  bad_input("{file.text()} isn't a folder, but the description has chip lines")
}

fn load_rom(options: Options) -> Job {
  claim if succeeds { not result.board.is_set() }
  claim if succeeds and options.out is some(out) { is_no_input(out.path(), options) }
  claim if succeeds and options.out is some(out) { is_apart_from_report(out.path()) }
  claim if succeeds {
    any io.read(path) returned rom { identical(path, options.rom.path()) and result.rom == rom }
  }

  // All that was read from the description and the original reaches the job.
  claim if succeeds {
    any io.read_text(path) returned text {
      identical(path, options.checks.path())
        and any description.parse(parsed, _, _) returned described {
          parsed == text and is_loaded_from(result, described, options.original)
        }
    }
  }

  if options.out is some(out) { destination.refuse_for_rom(out.path(), options) }

  rom = io.read(options.rom.path())
  text = io.read_text(options.checks.path())
  if not description.chip_lines(text).is_empty() { fail not_a_folder(options.rom) }

  described = description.parse(text, rom.size)
  original_file = options.original else return Job.new(rom, none, described)
  original = io.read(original_file.path())
  if original.size != rom.size {
    fail bad_input("the ROM's size is {rom.size}, but the original's is {original.size}")
  }

  Job.new(rom, original, described)
}

spec fn is_loaded_from(job: Job, described: Description, original_file: cli.File?) -> Bool {
  if original_file is some(file) {
    any io.read(path) returned original {
      identical(path, file.path()) and job.original == original and job.obeys(described)
    }
  } else {
    job.original is none and job.obeys(described)
  }
}

fn load_set(options: Options, text: Str, lines: [ChipLine]) -> Job {
  claim if succeeds and options.out is some(out) {
    may_take_set(out, options, sockets_of(result.board))
  }

  // All that was read from the description and the two folders reaches the job.
  claim if succeeds {
    result.board.chips.size == lines.size
      and (every at, line in lines { result.board.chips[at].socket == line.socket })
      and any description.parse(parsed, _, _) returned described {
        parsed == text and result.obeys(described)
      }
  }

  claim if succeeds { is_joined_from(options.rom, result.board, result.rom) }
  claim if succeeds {
    if options.original is some(folder) {
      result.original is some(original) and is_joined_from(folder, result.board, original)
    } else {
      result.original is none
    }
  }

  if options.original is some(folder) and not is_folder(folder) { fail not_a_folder(folder) }
  for folder in options.folders() { refuse_links_out(folder, lines) }
  if options.out is some(out) { destination.refuse_for_set(out, options, lines) }

  var rom = List<u8>(), board = Board.new()
  for line in lines {
    invariant is_joined_from(options.rom, board, rom)

    name = line.socket.name
    bytes = read_chip(options.rom, name)
    if bytes.is_empty() { fail bad_input("{name} is empty") }
    line.place(bytes.size, edit board)
    rom.append(bytes)
  }

  prove every at, chip in board.chips { chip.socket == lines[at].socket }
  prove sockets_of(board) == lines.map(line => line.socket)

  described = description.parse(text, rom.size, board)
  folder = options.original else return Job.new(rom, none, described)
  Job.new(rom, read_originals(folder, board), described)
}

// The runtime wouldn't follow such a link either, but any call that tries prints advice for
// programmers.
fn refuse_links_out(folder: cli.File, lines: [ChipLine]) {
  for line in lines {
    // If the links can't be read, then nor can the chip, and reading it will say why.
    if (links_out(folder, line.socket.name) catch _ { false }) {
      fail bad_input("{chip_path(folder, line.socket.name).display()} links out of its folder")
    }
  }
}

spec fn sockets_of(board: Board) -> [Socket] { board.chips.map(chip => chip.socket) }

spec fn is_joined_from(folder: cli.File, board: Board, rom: [u8]) -> Bool {
  rom.size == board.rom_size() and every chip in board.chips {
    any read_chip(source, name) returned bytes {
      identical(source, folder)
        and name == chip.socket.name
        and bytes == rom[chip.span.start..chip.span.end]
    }
  }
}

fn read_originals(folder: cli.File, board: Board) -> List<u8> {
  claim if succeeds { is_joined_from(folder, board, result) }

  var original = List<u8>()
  for chip in board.chips {
    name = chip.socket.name
    bytes = read_chip(folder, name)
    if bytes.size != chip.span.size() {
      fail bad_input("{name}'s size is {chip.span.size()}, but the original's is {bytes.size}")
    }

    original.append(bytes)
  }

  original
}

fn read_chip(folder: cli.File, name: Str) -> List<u8> { io.read(chip_path(folder, name)) }

// The ROM is saved first, so that nothing is reported as balanced if it couldn't be written.
fn deliver(job: Job, outcome: Outcome, out: Path?, may_replace: Bool) {
  proved require outcome.is_sound(job)
  claim if succeeds {
    io.printed() is some(printed) and report.tells(printed, job, outcome)
  }

  // The ROM that's saved is the one that's reported, and it's saved whenever that was asked for.
  claim before io.save(_, saved) { is_reported(saved, job, outcome) }
  claim before saving.save_chips(board, saved, _, _) {
    board == job.board and is_reported(saved, job, outcome)
  }

  claim before io.write_stdout(_) { out is none or outcome is :unsolved(_) or was_saved() }

  if out is some(path) {
    match outcome {
      :already_passes => save(job, job.rom, path, may_replace)
      :balanced(rom) => save(job, rom, path, may_replace)
      :unsolved(_) => {}
    }
  }

  io.write_stdout(report.text(job, outcome))
}

spec fn is_reported(saved: [u8], job: Job, outcome: Outcome) -> Bool {
  if outcome is :balanced(rom) {
    saved == rom
  } else {
    outcome is :already_passes and saved == job.rom
  }
}
