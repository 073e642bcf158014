import clock { FakeClock }
import random
import ./helpers { job_for }
import ./model { Puzzle, job_of }

// This has 256 bytes of noise, and then 256 of blank padding.
fn padded_rom() -> List<u8> {
  var rng = random.new(7)
  rng.bytes(256) + List.filled(256, u8(0xff))
}

fn outcome_of(text: Str) -> Outcome {
  balance(job_for(padded_rom(), text), MonotonicTime.distant_future())
}

// Returns how many bytes it took to make the plain version of every check pass.
fn patch_size(text: Str) -> Int {
  job = job_for(padded_rom(), text)
  :balanced(rom) = outcome_of(text) else panic("no patch was found")
  expect job.checks.all(check => model.passes(check, rom))
  var count = 0
  for address, byte in rom { count += Int(byte != job.rom[address]) }
  count
}

test "the outcome is the one that trying every setting gives" (seed: u32, shape: model.Shape) {
  var rng = random.new(seed)
  puzzle = model.small_puzzle(edit rng, shape)
  passed_before = puzzle.checks.all(check => model.passes(check, puzzle.rom))
  match balance(job_of(puzzle), MonotonicTime.distant_future()) {
    :already_passes => expect passed_before
    :balanced(rom) => {
      expect not passed_before and puzzle.checks.all(check => model.passes(check, rom))
      for address, mask in puzzle.permitted {
        expect (rom[address] ^ puzzle.rom[address]) & ~mask == 0
      }
    }
    :unsolved(unsolved) => {
      expect not unsolved.conflicts.is_empty() and not unsolved.unsatisfied.is_empty()
      expect unsolved.timed_out.is_empty()
      expect unsolved.unsatisfied.all(goal => not model.passes(goal.check, puzzle.rom))
      for names in unsolved.conflicts {
        named = puzzle.checks.filter(check => names.has(check.name))
        expect not model.can_pass(named, puzzle.rom, puzzle.permitted)
        for left_out in named {
          others = named.filter(check => check != left_out)
          expect model.can_pass(others, puzzle.rom, puzzle.permitted)
        }
      }
    }
  }
}

test "one check takes no more bytes than it has" {
  expect patch_size("spare 256-511\ncheck a sum8 over 0-511 equals 1") == 1
  expect patch_size("spare 256-511\ncheck a xor16 over 0-511 equals 1") == 2
  expect patch_size("spare 256-511\ncheck a sum32 words over 0-511 equals 1") == 4
  expect patch_size("spare 256-511\ncheck a crc32 poly 0x04c11db7 over 0-511 equals 1") == 4
}

test "checks that cover each other's stored values are solved together" {
  expect patch_size("""
    check low  sum16 over 0-299 510-511 at 508
    check high crc16 over 200-509       at 510 poly 0x1021
    spare 290-291 508-511
    """)
    <= 5
}

test "a group that's impossible doesn't hide one that can be mended" {
  :unsolved(unsolved) = outcome_of("""
    check easy sum8 over 0-15  equals 0
    check hard sum8 over 16-31 equals 0
    spare 3
    """)
    else panic("hard has no spare bytes")

  expect unsolved.conflicts == [["hard"]]
  expect unsolved.unsatisfied.map(goal => goal.check.name) == ["hard"]
}

test "a few cells that can't do it don't make it impossible" {
  expect patch_size("spare 256-511\ncheck a sum16 over 256-511 equals 0") == 256
}

test "a timeout isn't called impossible, whenever it comes" with Clock = FakeClock { step: 1 } {
  job = job_for(padded_rom(), "spare 256-511\ncheck a sum16 over 256-511 equals 40000")
  var limit = 0ms
  while balance(job, Clock.monotonic() + limit) is :unsolved(unsolved) {
    expect unsolved.conflicts.is_empty() and unsolved.unsatisfied.size == 1
    expect unsolved.timed_out == ["a"]
    limit += 1ms
  }

  expect limit > 3ms
}

test "a wide sum takes as few bytes as can carry the difference" {
  difference = each(1, 255, 256, 1000, 5000)
  expect patch_size("spare 256-511\ncheck a sum16 over 256-511 equals {256 * 255 - difference}")
    == difference.ceil_div(255)
}

test "a conflict names only the checks that it's between" {
  :unsolved(unsolved) = outcome_of("""
    check low   sum8  over 256-383 equals 1
    check guard crc16 over 0-511   equals 0 poly 0x1021
    check high  sum8  over 384-511 equals 2
    check both  sum8  over 256-511 equals 5
    spare 300-307 400-407
    """)
    else panic("1 + 2 isn't 5")

  expect unsolved.conflicts == [["low", "high", "both"]]
  expect unsolved.unsatisfied.size == 4
}

// Two words whose XOR is all ones have no carries, so that's their sum too. A search by bytes would
// have to try every first word to see it.
test "a conflict between a sum of words and an XOR is found, and narrowed to those two" {
  :unsolved(unsolved) = outcome_of("""
    check sum   sum32 over 256-263 equals 0xfffffeff words
    check xor   xor32 over 256-263 equals 0xffffffff
    check outer sum8  over 0-511   equals 0
    spare 256-263 300
    """)
    else panic("the sum can only be 0xffffffff")

  expect unsolved.conflicts == [["sum", "xor"]]
}

// These are too large for trying every setting, but each has a solution by the way that it's made.
test "a job with a solution is never called impossible" (seed: u32)
    with Clock = FakeClock { step: 1 } {
  var rng = random.new(seed)
  passing = rng.bytes(24)
  checks = List.filled_by(1 + rng.below(5), i => model.passing_check(edit rng, "c{i}", passing, 4))
  var rom = copy passing, permitted = List.filled(passing.size, u8(0))
  for _ in 0..rng.below(16) {
    address = rng.below(rom.size)
    permitted[address] |= if rng.chance(0.5) { 0xff } else { u8(rng.below(256)) }
    rom[address] ^= permitted[address] & u8(rng.below(256))
  }

  match balance(job_of(Puzzle { rom, permitted, checks }), Clock.monotonic() + 20ms) {
    :already_passes => expect checks.all(check => model.passes(check, rom))
    :balanced(mended) => expect checks.all(check => model.passes(check, mended))
    :unsolved(unsolved) => expect unsolved.conflicts.is_empty()
  }
}
