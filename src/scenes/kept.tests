// The `kept` line of a report with no patch.
import random
import server/scenarios { CommandResult, run_command, write_file }
import /src/main { Drawn, kept, with_files, write_set }

test "a stored sum that differs from the original is kept, and the report says so" with scenarios {
  checks = "check program sum8 over 0-1 at 2\nspare 2"
  with_files([("rom", "12b."), ("unpatched", "01a."), ("checks", checks)], () => {
    stdout = """
      unsatisfied: program computes 0x63 but expects 0x62
      impossible: no setting of the spare bits passes program
      {kept} 0x0002

      """

    expect run_command("rom checks --original unpatched") == CommandResult { exit_code: 1, stdout }

    patch = "0x0002: 62 -> 63\nbalanced: every check passes with 1 byte changed\n"
    write_file("unpatched", "02b.")
    expect run_command("rom checks --original unpatched") == CommandResult { stdout: patch }
  })
}

test "the kept line joins neighbors, and has only bytes that could have helped" with scenarios {
  checks = """
    check bank sum8 over 6-8 0-7 equals 0
    spare 1-4
    spare 5 mask 0
    spare 6-10 mask 0x0f
    keep 3
    """

  stdout = """
    unsatisfied: bank computes 0x36 but expects 0x00
    impossible: no setting of the spare bits passes bank
    {kept} 0x0001-0x0002 0x0004 0x0006-0x0008

    """

  with_files([("rom", "b".repeat(12)), ("unpatched", "a".repeat(12)), ("checks", checks)], () => {
    expect run_command("rom checks --original unpatched") == CommandResult { exit_code: 1, stdout }
  })
}

test "one kept line serves all the checks that are named, and no other" with scenarios {
  with_files([("rom", "ABBA"), ("unpatched", "AAAA")], () => {
    checks = "check low sum8 over 0-1 equals 0x82\ncheck high xor8 over 2-3 equals 0\n"
    both = """
      unsatisfied: low computes 0x83 but expects 0x82
      unsatisfied: high computes 0x03 but expects 0x00
      impossible: no setting of the spare bits passes low
      impossible: no setting of the spare bits passes high
      {kept} 0x0001-0x0002

      """

    low = """
      unsatisfied: low computes 0x83 but expects 0x82
      impossible: no setting of the spare bits passes low

      """

    patch = "0x0003: 41 -> 42\nbalanced: every check passes with 1 byte changed\n"
    write_file("checks", checks + "spare 1-2")
    expect run_command("rom checks --original unpatched")
      == CommandResult { exit_code: 1, stdout: both }

    write_file("checks", checks + "spare 2-3")
    expect run_command("rom checks --original unpatched")
      == CommandResult { exit_code: 1, stdout: low }

    write_file("rom", "AABA")
    expect run_command("rom checks --original unpatched") == CommandResult { stdout: patch }
  })
}

// `wide` passes but is in the conflict, and `other` is unsatisfied but isn't.
test "the kept line follows the impossible and timed out lines" with scenarios {
  checks = """
    check boot  sum8  over 0 7   equals 0x72
    check wide  sum16 over 2 7   equals 0x73
    check other sum8  over 4 6-7 equals 0
    spare 0-7
    """

  (limit, addresses) = each(("5s", "0x0000 0x0002"), ("0s", "0x0000 0x0004"))
  with_files([("rom", "ABCD0000"), ("unpatched", "??????00"), ("checks", checks)], () => {
    result = run_command("rom checks --original unpatched --time-limit {limit}")
    expect result.stdout.contains("unsatisfied: other")
    expect result.stdout.ends_with("\n{kept} {addresses}\n")
  })
}

test "a timeout has a kept line too, with addresses as wide as a patch's" with scenarios {
  (size, addresses) = each((0x10000, "0x0002-0x0003"), (0x10001, "0x00002-0x00003"))
  checks = "check boot sum16 over 0-1 at 2\nspare 1-3"
  stdout = """
    unsatisfied: boot computes 0x0083 but expects 0x4344
    timed out: a patch may still exist for boot, so try more spare bytes or a longer --time-limit
    {kept} {addresses}

    """

  (rom, original) = ("ABCD".pad_end(size), "AB".pad_end(size))
  with_files([("rom", rom), ("unpatched", original), ("checks", checks)], () => {
    expect run_command("rom checks --original unpatched --time-limit 0s")
      == CommandResult { exit_code: 3, stdout }
  })
}

test "a set with no patch gets a kept line, and no folder" with scenarios {
  checks = """
    chip odd.bin at 0x101 step 2
    chip even.bin at 0x100 step 2
    check bank sum8 over odd.bin:0x1-0x3 0x100 even.bin:0x1 0x106 equals 0x46
    spare 0x100-0x107
    """

  stdout = """
    unsatisfied: bank computes 0x4c but expects 0x46
    impossible: no setting of the spare bits passes bank
    {kept} odd.bin:0x0001-0x0003 even.bin:0x0000-0x0001 even.bin:0x0003

    """

  with_files([("checks", checks)], () => {
    write_set("patched", [("odd.bin", "abbb"), ("even.bin", "bbab")])
    write_set("factory", [("odd.bin", "aaaa"), ("even.bin", "aaaa")])

    // The second run would be refused if the first had made the folder.
    for _ in 0..2 {
      expect run_command("patched checks --original factory -o out")
        == CommandResult { exit_code: 1, stdout }
    }
  })
}

fn draw_range(edit rng: random.Rng, rom_size: Int, max_size: Int) -> Drawn {
  size = 1 + rng.below(max_size)
  first = rng.below(rom_size - size + 1)
  Drawn { text: "{first}-{first + size - 1}", addresses: List.filled_by(size, i => first + i) }
}

test "the kept line is the one that asking about each byte gives" (seed: u32, has_time: Bool)
    with scenarios {
  var rng = random.new(seed), checks = "", reads = List<List<Int>>(), spare = List<Int>()
  rom = rng.bytes(16)
  original = rom.map(byte => if rng.chance(0.8) { byte ^ (u8(1) << rng.below(8)) } else { byte })
  for index in 0..3 {
    ranges = List.filled_by(2, _ => draw_range(edit rng, rom.size, 4))
    stored = rng.below(rom.size - 1)
    checks.add("check c{index} sum16 over {ranges[0].text} {ranges[1].text} at {stored}\n")
    reads.push(ranges[0].addresses + ranges[1].addresses + [stored, stored + 1])
  }

  for mask in [0, 0x01, 0xf0, 0xff] {
    range = draw_range(edit rng, rom.size, 10)
    checks.add("spare {range.text} mask {mask}\n")
    if mask != 0 { spare.extend(range.addresses) }
  }

  keep = draw_range(edit rng, rom.size, 3)
  checks.add("keep {keep.text}")
  with_files([("rom", rom), ("unpatched", original), ("checks", checks)], () => {
    limit = if has_time { "" } else { "--time-limit 0s" }
    result = run_command("rom checks --original unpatched {limit}")
    expect result.stderr == ""
    verdicts = result.stdout.lines()
      .filter(line => line.starts_with("impossible:") or line.starts_with("timed out:"))
    var listed = Set<Int>(), expected = ""
    for index, addresses in reads {
      if not verdicts.any(line => line.contains("c{index}")) { continue }
      listed.extend(
        addresses.filter(
          at => spare.has(at) and not keep.addresses.has(at) and rom[at] != original[at]
        )
      )
    }

    for at in listed.keys().sorted() {
      if not listed.has(at - 1) {
        expected.add(" 0x{at.hex(4)}")
      } else if not listed.has(at + 1) {
        expected.add("-0x{at.hex(4)}")
      }
    }

    (_, ending) = result.stdout.cut_text(kept)
    if listed.is_empty() { expect ending is none } else { expect ending == "{expected}\n" }
  })
}
