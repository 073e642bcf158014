// The command: reads the files, balances the ROM, and prints or saves the result.
import cli
import io
import system
import ./balance { Outcome }
import ./description { Mistake }
import ./disk/destination { is_apart_from_report, may_take_set, sockets_of }
import ./disk/endings { folder_path }
import ./disk/inputs { is_no_input }
import ./disk/loading { load }
import ./disk/saving { save, was_saved }
import ./exits { Exit, Failure, bad_input }
import ./job { Job }
import ./options { Options }
import ./report
import ./rounds

// `save` is the only way to write a file, and its callers have to prove that the ROM was accepted.
claim never uses files except [files.read, save]

fn main() -> u8 {
  claim if result == 1 { is_shown_impossible() }

  // Only a ROM that passes ends with 0, apart from `--help`, which `cli.read` fails for.
  claim if result == 0 { cli.read failed or run returned :passes }

  options = cli.read<Options>("rombalance", reject_repeats: true) catch e { return cli.report(e) }
  exit = run(options) catch failure {
    return io.report(failure.exit.code, "rombalance: {system.unquoted_line(failure.message)}")
  }

  exit.code
}

// A whole search for some of the loaded job's checks has run to its end, and found nothing.
spec fn is_shown_impossible() -> Bool {
  any load(_) returned job {
    any rounds.changes_for(goals, cells, _, _, _) returned none {
      rounds.is_whole_search(job, goals, cells)
    }
  }
}

fn run(options: Options) -> Exit fails Failure {
  claim if succeeds and result == :impossible { is_shown_impossible() }

  // All that's printed is the report on a sound outcome, for the job that was loaded.
  claim if succeeds {
    any load(_) returned job {
      any deliver(delivered, outcome, _, _) returned _ {
        delivered == job
          and outcome.is_sound(job)
          and outcome.has_grounds(job)
          and result == exit_for(outcome)
          and io.printed() is some(printed)
          and report.tells(printed, job, outcome)
      }
    }
  }

  claim before load(given) { identical(given, options) }
  claim before io.save(path, _) { is_no_input(path, options) }
  claim before io.save(path, _) { is_apart_from_report(path) }

  // The ROM goes to `--out` and nowhere else, and a run can't pass without having saved it there.
  claim before io.save(path, _) { options.out is some(out) and identical(path, out.path()) }
  claim before saving.save_chips(board, _, path, may_replace) {
    options.out is some(out)
      and identical(path, folder_path(out))
      and may_replace == options.replace
      and may_take_set(out, options, sockets_of(board))
  }

  claim if succeeds and result == :passes and options.out is not none { was_saved() }

  // A run that finds no patch costs nothing that was at `--out`.
  claim if succeeds and result != :passes { save never called }

  deadline = Clock.monotonic() + options.time_limit
  job = load(options) catch e {
    fail match e {
      Failure(failure) => failure
      io.Error(reason) => destination.refusal_behind(reason, options) else bad_input("{reason}")
      Mistake(mistake) => {
        line = if mistake.line_number is some(number) { ":{number}" } else { "" }
        bad_input("{options.checks.text()}{line}: {mistake.message}")
      }
    }
  }

  outcome = balance.balance(job, deadline)
  deliver(job, outcome, destination_of(options, job), options.replace) catch io.Error(e) {
    fail Failure { exit: :write_failed, message: "{e}" }
  }

  exit_for(outcome)
}

fn destination_of(options: Options, job: Job) -> Path? {
  out = try options.out
  if job.board.is_set() { folder_path(out) } else { out.path() }
}

fn exit_for(outcome: Outcome) -> Exit {
  claim (result == :passes) == (outcome is not :unsolved(_))
  claim (result == :impossible) == (outcome is :unsolved(unsolved) and unsolved.conflicts.size > 0)

  match outcome {
    :already_passes | :balanced(_) => :passes
    :unsolved(unsolved) => if unsolved.conflicts.is_empty() { :timed_out } else { :impossible }
  }
}

// The ROM is saved first, so that nothing is reported as balanced if it couldn't be written.
fn deliver(job: Job, outcome: Outcome, out: Path?, may_replace: Bool) {
  proved require outcome.is_sound(job)
  claim if succeeds {
    io.printed() is some(printed) and report.tells(printed, job, outcome)
  }

  // The ROM that's saved is the one that's reported, and it's saved whenever that was asked for.
  claim before io.save(_, saved) { is_reported(saved, job, outcome) }
  claim before saving.save_chips(board, saved, _, _) {
    board == job.board and is_reported(saved, job, outcome)
  }

  claim before io.write_stdout(_) { out is none or outcome is :unsolved(_) or was_saved() }

  if out is some(path) {
    match outcome {
      :already_passes => save(job, job.rom, path, may_replace)
      :balanced(rom) => save(job, rom, path, may_replace)
      :unsolved(_) => {}
    }
  }

  io.write_stdout(report.text(job, outcome))
}

spec fn is_reported(saved: [u8], job: Job, outcome: Outcome) -> Bool {
  if outcome is :balanced(rom) {
    saved == rom
  } else {
    outcome is :already_passes and saved == job.rom
  }
}
