import random
import ./checks { Check }
import ./helpers { ample_budget }
import ./model { Puzzle, cells_of }
import ./ranges { Range }

const bank_size = 6

fn moved(range: Range, start: Int) -> Range {
  addresses = model.addresses_of(range)
  model.straight(start + addresses[0], start + addresses[0] + addresses.size)
}

// Makes any kind of check that the ROM passes, and that reads only the bank at `start`.
fn bank_check(edit rng: random.Rng, rom: [u8], start: Int) -> Check {
  var check = model.passing_check(edit rng, "bank", rom[start..start + bank_size], max_size: 4)
  check.ranges = check.ranges.map(range => moved(range, start))
  if check.expected is :stored(range) { check.expected = :stored(moved(range, start)) }
  check
}

test "finds one byte for each bank that fails, whatever the checks and the masks" (seed: u32) {
  var rng = random.new(seed), budget = ample_budget()
  count = 2 + rng.below(3)
  passing = rng.bytes(count * bank_size)
  inner = List.filled_by(count, at => bank_check(edit rng, passing, at * bank_size))
  outer = List.filled_by(1 + rng.below(3), _ => model.passing_check(edit rng, "all", passing, 4))
  permitted = passing.map(_ => if rng.chance(0.5) { u8(0xff) } else { u8(rng.below(256)) })
  var rom = copy passing
  for at, bank in inner {
    address = at * bank_size + rng.below(bank_size)
    rom[address] ^= permitted[address] & u8(rng.below(256))
    if model.passes(bank, rom) { rom[address] = passing[address] }
  }

  changes = one_byte_each(
    inner.map(check => Goal.new(check, rom)),
    outer.map(check => Goal.new(check, rom)),
    cells_of(Puzzle { rom, permitted, checks: [] }),
    edit budget,
  ) else panic("the bytes that were spoiled would do")

  expect changes.size == inner.count(check => not model.passes(check, rom))
  for Change { cell, flips } in changes {
    expect flips & ~permitted[cell.address] == 0
    rom[cell.address] ^= flips
  }

  expect (inner + outer).all(check => model.passes(check, rom))
}
