// The command: reads the files, balances the ROM, and prints or saves the result.
import cli
import file_trees
import io
import system
import ./balance { Outcome }
import ./board { Board, Socket }
import ./description { ChipLine, Description, Mistake }
import ./disk/inputs {
  chip_path, holds_input, is_chip_outside, is_input, is_no_input, may_lead_through,
}
import ./disk/places { holds_link, is_link, is_outside, links_out, real_names }
import ./disk/saving { save, was_saved }
import ./exits { Exit, Failure, bad_input }
import ./job { Job }
import ./options { Options }
import ./report
import ./rounds

// `save` is the only way to write a file, and its callers have to prove that the ROM was accepted.
claim never uses files except [files.read, save]

fn main() -> u8 {
  claim if result == 1 { is_shown_impossible() }

  // Only a ROM that passes ends with 0, apart from `--help`, which `cli.read` fails for.
  claim if result == 0 { cli.read failed or run returned :passes }

  options = cli.read<Options>("rombalance", reject_repeats: true) catch e { return cli.report(e) }
  exit = run(options) catch failure {
    return io.report(failure.exit.code, "rombalance: {system.unquoted_line(failure.message)}")
  }

  exit.code
}

// A whole search for some of the loaded job's checks has run to its end, and found nothing.
spec fn is_shown_impossible() -> Bool {
  any load(_) returned job {
    any rounds.changes_for(goals, cells, _, _, _) returned none {
      rounds.is_whole_search(job, goals, cells)
    }
  }
}

fn run(options: Options) -> Exit fails Failure {
  claim if succeeds and result == :impossible { is_shown_impossible() }

  // All that's printed is the report on a sound outcome, for the job that was loaded.
  claim if succeeds {
    any load(_) returned job {
      any deliver(delivered, outcome, _, _) returned _ {
        delivered == job
          and outcome.is_sound(job)
          and outcome.has_grounds(job)
          and result == exit_for(outcome)
          and io.printed() is some(printed)
          and report.tells(printed, job, outcome)
      }
    }
  }

  claim before load(given) { identical(given, options) }
  claim before io.save(path, _) { is_no_input(path, options) }
  claim before io.save(path, _) { is_apart_from_report(path) }

  // The ROM goes to `--out` and nowhere else, and a run can't pass without having saved it there.
  claim before io.save(path, _) { options.out is some(out) and identical(path, out.path()) }
  claim before saving.save_chips(board, _, path, may_replace) {
    options.out is some(out)
      and identical(path, folder_path(out))
      and may_replace == options.replace
      and may_take_set(out, options, sockets_of(board))
  }

  claim if succeeds and result == :passes and options.out is not none { was_saved() }

  // A run that finds no patch costs nothing that was at `--out`.
  claim if succeeds and result != :passes { save never called }

  deadline = Clock.monotonic() + options.time_limit
  job = load(options) catch e {
    fail match e {
      Failure(failure) => failure
      io.Error(reason) => unreadable(reason, options)
      Mistake(mistake) => {
        line = if mistake.line_number is some(number) { ":{number}" } else { "" }
        bad_input("{options.checks.text()}{line}: {mistake.message}")
      }
    }
  }

  outcome = balance.balance(job, deadline)
  destination = destination_of(options, job)
  deliver(job, outcome, destination, options.replace) catch io.Error(e) {
    fail Failure { exit: :write_failed, message: "{e}" }
  }

  exit_for(outcome)
}

fn destination_of(options: Options, job: Job) -> Path? {
  out = try options.out
  if job.board.is_set() { folder_path(out) } else { out.path() }
}

// The runtime denies an input that's given by a link in the leftover, if that leads elsewhere.
fn unreadable(e: io.Error, options: Options) -> Failure {
  is_behind_leftover = {
    e.reason is :denied
      and options.out is some(out)
      and leftover_of(out) is some(leftover)
      and holds_link(leftover)
  } catch _ {
    false
  }

  if is_behind_leftover { would_remove_input() } else { bad_input("{e}") }
}

fn would_remove_input() -> Failure { bad_input("saving to --out would remove one of the inputs") }

fn exit_for(outcome: Outcome) -> Exit {
  claim (result == :passes) == (outcome is not :unsolved(_))
  claim (result == :impossible) == (outcome is :unsolved(unsolved) and unsolved.conflicts.size > 0)

  match outcome {
    :already_passes | :balanced(_) => :passes
    :unsolved(unsolved) => if unsolved.conflicts.is_empty() { :timed_out } else { :impossible }
  }
}

fn load(options: Options) -> Job {
  claim if succeeds and options.out is some(out) {
    if result.board.is_set() {
      may_take_set(out, options, sockets_of(result.board))
    } else {
      is_no_input(out.path(), options) and is_apart_from_report(out.path())
    }
  }

  claim before load_rom(given) { identical(given, options) }
  claim before load_set(given, text, lines) {
    identical(given, options)
      and (any io.read_text(path) returned read {
        identical(path, options.checks.path()) and read == text
      })
      and any description.chip_lines(parsed) returned found { parsed == text and found == lines }
  }

  claim if succeeds {
    (any load_rom(_) returned job { job == result })
      or any load_set(_, _, _) returned job { job == result }
  }

  if is_folder(options.rom) {
    text = io.read_text(options.checks.path())
    lines = description.chip_lines(text)
    if not lines.is_empty() { return load_set(options, text, lines) }
  }

  load_rom(options)
}

fn is_folder(file: cli.File) -> Bool { io.stat(file.path())?.kind == :folder }

fn not_a_folder(file: cli.File) -> Failure {
  bad_input("{file.text()} isn't a folder, but the description has chip lines")
}

fn load_rom(options: Options) -> Job {
  claim if succeeds { not result.board.is_set() }
  claim if succeeds and options.out is some(out) { is_no_input(out.path(), options) }
  claim if succeeds and options.out is some(out) { is_apart_from_report(out.path()) }
  claim if succeeds {
    any io.read(path) returned rom { identical(path, options.rom.path()) and result.rom == rom }
  }

  // All that was read from the description and the original reaches the job.
  claim if succeeds {
    any io.read_text(path) returned text {
      identical(path, options.checks.path())
        and any description.parse(parsed, _, _) returned described {
          parsed == text and is_loaded_from(result, described, options.original)
        }
    }
  }

  if options.out is some(out) {
    if is_standard_output(out.path()) { fail bad_input("--out is standard output") }
    if is_input(out.path(), options) { fail bad_input("--out is one of the inputs") }
    refuse_if_draft(out.path(), options)
  }

  rom = io.read(options.rom.path())
  text = io.read_text(options.checks.path())
  if not description.chip_lines(text).is_empty() { fail not_a_folder(options.rom) }

  described = description.parse(text, rom.size)
  original_file = options.original else return Job.new(rom, none, described)
  original = io.read(original_file.path())
  if original.size != rom.size {
    fail bad_input("the ROM's size is {rom.size}, but the original's is {original.size}")
  }

  Job.new(rom, original, described)
}

// A save of one file removes the draft that a killed one left, whose name begins with as much of
// the file's as fits. If `out` is a link, that file may have any name.
fn refuse_if_draft(out: Path, options: Options) {
  name = out.name() else return
  start =
    concat([".", if name.bytes.size < 200 { concat([name.bytes, "."]) } else { name.bytes[..200] }])
  for input in options.inputs() {
    own = real_names(input.path()).last() else continue
    if file_trees.is_unfinished(own) and (own.bytes.starts_with(start) or is_link(out)) {
      fail would_remove_input()
    }
  }
}

spec fn is_loaded_from(job: Job, described: Description, original_file: cli.File?) -> Bool {
  if original_file is some(file) {
    any io.read(path) returned original {
      identical(path, file.path()) and job.original == original and job.obeys(described)
    }
  } else {
    job.original is none and job.obeys(described)
  }
}

fn load_set(options: Options, text: Str, lines: [ChipLine]) -> Job {
  claim if succeeds and options.out is some(out) {
    may_take_set(out, options, sockets_of(result.board))
  }

  // All that was read from the description and the two folders reaches the job.
  claim if succeeds {
    result.board.chips.size == lines.size
      and (every at, line in lines { result.board.chips[at].socket == line.socket })
      and any description.parse(parsed, _, _) returned described {
        parsed == text and result.obeys(described)
      }
  }

  claim if succeeds { is_joined_from(options.rom, result.board, result.rom) }
  claim if succeeds {
    if options.original is some(folder) {
      result.original is some(original) and is_joined_from(folder, result.board, original)
    } else {
      result.original is none
    }
  }

  if options.original is some(folder) and not is_folder(folder) { fail not_a_folder(folder) }
  for folder in options.folders() { refuse_links_out(folder, lines) }
  if options.out is some(out) { check_destination(out, options, lines) }

  var rom = List<u8>(), board = Board.new()
  for line in lines {
    invariant is_joined_from(options.rom, board, rom)

    name = line.socket.name
    bytes = read_chip(options.rom, name)
    if bytes.is_empty() { fail bad_input("{name} is empty") }
    line.place(bytes.size, edit board)
    rom.append(bytes)
  }

  prove every at, chip in board.chips { chip.socket == lines[at].socket }
  prove sockets_of(board) == lines.map(line => line.socket)

  described = description.parse(text, rom.size, board)
  folder = options.original else return Job.new(rom, none, described)
  Job.new(rom, read_originals(folder, board), described)
}

// The runtime wouldn't follow such a link either, but any call that tries prints advice for
// programmers.
fn refuse_links_out(folder: cli.File, lines: [ChipLine]) {
  for line in lines {
    // If the links can't be read, then nor can the chip, and reading it will say why.
    if (links_out(folder, line.socket.name) catch _ { false }) {
      fail bad_input("{chip_path(folder, line.socket.name).display()} links out of its folder")
    }
  }
}

fn check_destination(out: cli.File, options: Options, lines: [ChipLine]) {
  claim if succeeds { may_take_set(out, options, lines.map(line => line.socket)) }

  check_leftover(out, options, lines)
  if not io.exists(folder_path(out)) { return }
  if not options.replace { fail bad_input("--out already exists") }
  check_replaceable(folder_path(out), options, lines)
}

spec fn may_take_set(out: cli.File, options: Options, sockets: [Socket]) -> Bool {
  folder = folder_path(out)
  may_clear_leftover(out, options, sockets)
    and (io.exists(folder) returned false
      or (options.replace
        and is_replaceable(folder, options)
        and every socket in sockets { is_chip_outside(socket.name, options, folder) }))
}

// A link that has the leftover's name isn't cleared: the save fails instead.
spec fn may_clear_leftover(out: cli.File, options: Options, sockets: [Socket]) -> Bool {
  any leftover_of(given) returned found {
    identical(given, out)
      and if found is some(leftover) {
        is_link(leftover) returned true
          or (is_outside(options.checks.path(), leftover)
            and every socket in sockets { is_chip_outside(socket.name, options, leftover) })
      }
  }
}

spec fn sockets_of(board: Board) -> [Socket] { board.chips.map(chip => chip.socket) }

spec fn is_replaceable(out: Path, options: Options) -> Bool {
  is_no_input(out, options)
    and is_outside(options.checks.path(), out)
    and any io.stat_no_follow(path) returned some(stat) {
      identical(path, out) and stat.kind == :folder
    }
}

// All that's in `out` will be removed, so no input may be there.
fn check_replaceable(out: Path, options: Options, lines: [ChipLine]) {
  claim if succeeds { is_replaceable(out, options) }
  claim if succeeds {
    every line in lines { is_chip_outside(line.socket.name, options, out) }
  }

  if io.stat_no_follow(out)?.kind != :folder { fail bad_input("--out isn't a folder") }
  if is_input(out, options) { fail bad_input("--out is one of the inputs") }
  if holds_input(out, options, lines) { fail bad_input("--out holds one of the inputs") }

  // The runtime only lets a link lead out of `out` if both of its ends are in an input's folder.
  is_nested = options.folders().any(folder => io.is_within(out, folder.path()))
  if is_nested and may_lead_through(out, options, lines) {
    fail bad_input("--out holds a link that one of the inputs may lead through")
  }
}

// A save clears what an earlier one left beside `out`, so no input may be there either.
fn check_leftover(out: cli.File, options: Options, lines: [ChipLine]) {
  claim if succeeds {
    may_clear_leftover(out, options, lines.map(line => line.socket))
  }

  is_at_risk = if leftover_of(out) is some(leftover) {
    (not is_link(leftover) and holds_input(leftover, options, lines))
      or may_lead_through(leftover, options, lines)
  } else {
    name_of(out).size > longest_name_in_leftover and has_unfinished_input(options, lines)
  }

  if is_at_risk { fail would_remove_input() }
}

// The leftover of a longer name is called by a hash, which only the library knows.
const longest_name_in_leftover = 238

// Returns the .partial-tree-of-NAME beside a set's folder, if there is one.
fn leftover_of(out: cli.File) -> Path? {
  name = name_of(out)
  if name is "" | "." | ".." or name.size > longest_name_in_leftover { return none }
  leftover: Path = "{bare(out).parent_folder()}/.partial-tree-of-{name}"
  if io.exists(leftover) { leftover } else { none }
}

// A Path drops a `.` that has a slash on both sides, so out/./ names out itself.
fn folder_path(out: cli.File) -> Path {
  if out.text().ends_with("/.") { "{out.setting()}/" } else { out.path() }
}

fn name_of(out: cli.File) -> system.Setting { bare(out).split_settings("/").last() else "" }

// Returns the folder's path without any `/` or `/.` at its end.
fn bare(folder: cli.File) -> system.Setting {
  var path = folder.setting()
  for _ in 0..folder.text().size {
    if path == "/" or not (path.ends_with("/") or path.ends_with("/.")) { break }

    // A Setting can't be cut, but this gives it a last name to drop.
    longer: system.Setting = "{path}x"
    path = longer.parent_folder()
  }

  path
}

fn has_unfinished_input(options: Options, lines: [ChipLine]) -> Bool {
  options.inputs()
      .any(input => input.text().contains(".partial-tree-") or is_unfinished(input.path()))
    or options.folders().any(folder => {
      lines.any(line => is_unfinished(chip_path(folder, line.socket.name)))
    })
}

fn is_unfinished(input: Path) -> Bool {
  real_names(input).any(name => file_trees.is_unfinished(name))
}

spec fn is_joined_from(folder: cli.File, board: Board, rom: [u8]) -> Bool {
  rom.size == board.rom_size() and every chip in board.chips {
    any read_chip(source, name) returned bytes {
      identical(source, folder)
        and name == chip.socket.name
        and bytes == rom[chip.span.start..chip.span.end]
    }
  }
}

fn read_originals(folder: cli.File, board: Board) -> List<u8> {
  claim if succeeds { is_joined_from(folder, board, result) }

  var original = List<u8>()
  for chip in board.chips {
    name = chip.socket.name
    bytes = read_chip(folder, name)
    if bytes.size != chip.span.size() {
      fail bad_input("{name}'s size is {chip.span.size()}, but the original's is {bytes.size}")
    }

    original.append(bytes)
  }

  original
}

fn read_chip(folder: cli.File, name: Str) -> List<u8> { io.read(chip_path(folder, name)) }

spec fn is_apart_from_report(path: Path) -> Bool {
  io.is_same_file(path, standard_output()) returned false
}

fn standard_output() -> Path { "/dev/stdout" }

// /dev/tty is another name for the user's terminal, though the system counts it as its own file.
fn is_standard_output(path: Path) -> Bool {
  io.is_same_file(path, standard_output())
    or (Terminal.is_terminal(:output) and io.is_same_file(path, "/dev/tty"))
}

// The ROM is saved first, so that nothing is reported as balanced if it couldn't be written.
fn deliver(job: Job, outcome: Outcome, out: Path?, may_replace: Bool) {
  proved require outcome.is_sound(job)
  claim if succeeds {
    io.printed() is some(printed) and report.tells(printed, job, outcome)
  }

  // The ROM that's saved is the one that's reported, and it's saved whenever that was asked for.
  claim before io.save(_, saved) { is_reported(saved, job, outcome) }
  claim before saving.save_chips(board, saved, _, _) {
    board == job.board and is_reported(saved, job, outcome)
  }

  claim before io.write_stdout(_) { out is none or outcome is :unsolved(_) or was_saved() }

  if out is some(path) {
    match outcome {
      :already_passes => save(job, job.rom, path, may_replace)
      :balanced(rom) => save(job, rom, path, may_replace)
      :unsolved(_) => {}
    }
  }

  io.write_stdout(report.text(job, outcome))
}

spec fn is_reported(saved: [u8], job: Job, outcome: Outcome) -> Bool {
  if outcome is :balanced(rom) {
    saved == rom
  } else {
    outcome is :already_passes and saved == job.rom
  }
}
