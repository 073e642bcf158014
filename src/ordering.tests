import random
import ./helpers { job_for }
import ./model

const sample_rom = List.filled_by(16, i => u8(i * 13))

fn plan_for(text: Str) -> Plan {
  job = job_for(sample_rom, text)
  plan(job.checks, job.permitted)
}

test "a check is stored after the ones that it covers" {
  job = job_for(sample_rom, """
    check outer  crc16 over 0-13 at 14 poly 0x1021
    check inner  sum16 over 0-7  at 8  little
    check middle xor8  over 4-9  at 10
    spare 8-10 14-15
    """)

  order = plan(job.checks, job.permitted)
  expect order == Plan { to_solve: [], to_store: [1, 2, 0] }

  var rom = copy job.rom
  order.store_values(job.checks, edit rom)
  expect job.accepts(rom)
}

test "a check has to be solved if storing its value would upset a check" {
  both = Plan { to_solve: [0, 1], to_store: [] }
  first = "spare 8-9\ncheck a sum8 over 0-7 at 8\n"
  expect plan_for(first + "check b sum8 over 0-8 equals 0") == both
  expect plan_for(first + "check b xor8 over 0-3 at 8") == both
  expect plan_for(first + "check b sum8 over 8-9 at 9") == both
  expect plan_for("spare 8-9\ncheck a sum8 over 9 at 8\ncheck b sum8 over 8 at 9") == both
}

test "reading any one byte of a stored value holds it back" {
  address = each(0..16)
  order = plan_for("spare 8-11\ncheck a sum32 over 0-7 at 8\ncheck b sum8 over {address} equals 0")
  expect order.to_store.is_empty() == (8 <= address <= 11)
}

test "a value that isn't all spare isn't simply stored" {
  spare = each("spare 8", "spare 8-9 mask 0x7f", "spare 8-9\nkeep 9")
  expect plan_for("check a sum16 over 0-7 at 8\n{spare}") == Plan { to_solve: [0], to_store: [] }
}

test "storing mends the checks that were set aside, and disturbs no other" (
  seed: u32,
  is_woven: Bool,
) {
  var rng = random.new(seed)
  for _ in 0..20 {
    before = rng.bytes(24)
    var all = List.filled_by(1 + rng.below(4), i => model.random_check(edit rng, "c{i}", 24, 2))
    if is_woven { all = all.map(check => model.woven(edit rng, check, 24)) }
    order = plan(all, List.filled(24, u8(0xff)))
    expect (order.to_solve + order.to_store).sorted() == List.filled_by(all.size, i => Size(i))

    var after = copy before
    order.store_values(all, edit after)
    for index in order.to_store { expect model.passes(all[index], after) }
    for index in order.to_solve {
      for span in all[index].footprint() {
        expect after[span.start..span.end] == before[span.start..span.end]
      }
    }
  }
}
