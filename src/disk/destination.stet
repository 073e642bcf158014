// Every reason to refuse --out, in the order that they're tried. All come before the search.
import cli
import io
import /src/board { Board, Socket }
import /src/description { ChipLine }
import /src/exits { Failure, bad_input }
import /src/options { Options }
import ./endings { folder_path }
import ./inputs { holds_input, is_chip_outside, is_input, is_no_input, may_lead_through }
import ./leftovers { may_clear_leftover }
import ./places { is_outside }

pub fn refuse_for_rom(out: Path, options: Options) {
  claim if succeeds { is_no_input(out, options) and is_apart_from_report(out) }

  if is_standard_output(out) { fail bad_input("--out is standard output") }
  if is_input(out, options) { fail out_is_input() }
  if leftovers.rom_save_removes_input(out, options) { fail would_remove_input() }
}

pub fn refuse_for_set(out: cli.File, options: Options, lines: [ChipLine]) {
  claim if succeeds { may_take_set(out, options, lines.map(line => line.socket)) }

  if leftovers.set_save_removes_input(out, options, lines) { fail would_remove_input() }
  if not io.exists(folder_path(out)) { return }
  if not options.replace { fail bad_input("--out already exists") }
  refuse_to_replace(folder_path(out), options, lines)
}

// All that's in `out` will be removed, so no input may be there.
fn refuse_to_replace(out: Path, options: Options, lines: [ChipLine]) {
  claim if succeeds { is_replaceable(out, options) }
  claim if succeeds {
    every line in lines { is_chip_outside(line.socket.name, options, out) }
  }

  if io.stat_no_follow(out)?.kind != :folder { fail bad_input("--out isn't a folder") }
  if is_input(out, options) { fail out_is_input() }
  if holds_input(out, options, lines) { fail bad_input("--out holds one of the inputs") }

  // The runtime only lets a link lead out of `out` if both of its ends are in an input's folder.
  is_nested = options.folders().any(folder => io.is_within(out, folder.path()))
  if is_nested and may_lead_through(out, options, lines) {
    fail bad_input("--out holds a link that one of the inputs may lead through")
  }
}

// The runtime denies an input that's given by a link in a set's leftover, if that leads elsewhere.
// That can come before `refuse_for_set` is reached, so this gives the refusal that it would have.
pub fn refusal_behind(e: io.Error, options: Options) -> Failure? {
  if e.reason is not :denied { return none }
  holds_link = leftovers.set_leftover_holds_link(try options.out) catch _ { false }
  if holds_link { would_remove_input() } else { none }
}

fn out_is_input() -> Failure { bad_input("--out is one of the inputs") }

fn would_remove_input() -> Failure { bad_input("saving to --out would remove one of the inputs") }

// /dev/tty is another name for the user's terminal, though the system counts it as its own file.
fn is_standard_output(path: Path) -> Bool {
  io.is_same_file(path, standard_output())
    or (Terminal.is_terminal(:output) and io.is_same_file(path, "/dev/tty"))
}

fn standard_output() -> Path { "/dev/stdout" }

pub spec fn is_apart_from_report(path: Path) -> Bool {
  io.is_same_file(path, standard_output()) returned false
}

pub spec fn may_take_set(out: cli.File, options: Options, sockets: [Socket]) -> Bool {
  folder = folder_path(out)
  may_clear_leftover(out, options, sockets)
    and (io.exists(folder) returned false
      or (options.replace
        and is_replaceable(folder, options)
        and every socket in sockets { is_chip_outside(socket.name, options, folder) }))
}

pub spec fn sockets_of(board: Board) -> [Socket] { board.chips.map(chip => chip.socket) }

spec fn is_replaceable(out: Path, options: Options) -> Bool {
  is_no_input(out, options)
    and is_outside(options.checks.path(), out)
    and any io.stat_no_follow(path) returned some(stat) {
      identical(path, out) and stat.kind == :folder
    }
}
