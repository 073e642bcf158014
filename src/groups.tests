import ./helpers { ample_budget, board_for, job_for }
import ./model

const blank_rom = [u8(0); 32]

fn groups_of(job: Job) -> List<Group> {
  split(job.checks.map(check => Goal.new(check, job.rom)), Spares.new(job.permitted))
}

fn cells_of(group: Group, job: Job, run_limit: Int, variation: Int) -> List<Cell> {
  var budget = ample_budget()
  cells = group.cells(job, run_limit, variation, edit budget)
  expect cells.size == group.cell_count(run_limit)
  cells
}

test "checks are grouped by the spare bytes that they share, and not by their ranges" {
  job = job_for(blank_rom, """
    check a sum8 over 0-9   equals 1
    check b sum8 over 5-15  equals 1
    check c xor8 over 20-23 at 2
    check d xor8 over 30    equals 1
    spare 2 12 22 28
    """)

  groups = groups_of(job)
  expect groups.map(group => group.goals.map(goal => goal.check.name).join(" "))
    == ["a c", "b", "d"]
  expect groups.map(group => group.spare_byte_count()) == [2, 1, 0]
}

test "an inner check's cells come before those that can mend the outer one" {
  job = job_for(blank_rom, """
    check outer xor8 over 0-31  equals 1
    check inner sum8 over 16-23 equals 1
    spare 0-19
    """)

  [group] = groups_of(job) else panic("the checks share bytes")
  expect cells_of(group, job, 2, 0).map(cell => cell.address) == [16, 17, 0, 1]
}

test "spare bytes in a row are searched in the CPU's order, whichever chips they're on" {
  text = """
    chip odd  at 1 step 2
    chip even at 0 step 2
    check a sum32 words over 0-31 equals 1
    spare 3-7 20-22
    """

  board = board_for(text, _ => 16)
  job = job_for(blank_rom, text, board: board)
  [group] = groups_of(job) else panic("there's one check")
  expect cells_of(group, job, 4, 0).map(cell => board.cpu_address_of(cell.address))
    == [20, 21, 22, 3, 4, 5, 6, 7]
}

// "Impossible" rests on this: a search of all of a group's cells has left out nothing that matters.
test "a group has every spare byte that its checks depend on, and shares none" (seed: u32) {
  var rng = random.new(seed)
  rom = rng.bytes(40)
  permitted = rom.map(_ => [u8(0), 0, 0x0f, 0xff, 0xff][rng.below(5)])
  checks = List.filled_by(1 + rng.below(4), i => model.random_check(edit rng, "c{i}", rom.size, 4))
  job = model.job_of(model.Puzzle { rom, permitted, checks })
  groups = groups_of(job)
  expect groups.flat_map(group => group.goals.map(goal => goal.check.name)).sorted()
    == checks.map(check => check.name)

  var taken = Set<Int>()
  for group in groups {
    var expected = List<Cell>()
    for address, mask in permitted {
      matters = group.goals.any(goal => goal.check.footprint().any(span => span.has(address)))
      if mask != 0 and matters {
        expected.push(Cell { address, value: rom[address], mask })
        expect taken.add(address)
      }
    }

    expect cells_of(group, job, rom.size, rng.below(3)).sorted_by(cell => cell.address) == expected
    expect group.spare_byte_count() == expected.size
  }
}
