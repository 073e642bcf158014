// These tests run the real main on a simulated machine.
import codec
import random
import server/scenarios {
  CommandResult, check_all_or_nothing, check_concurrent, main_host, read_file, read_file_bytes,
  run_command, write_file,
}
import ./board { Chip }
import ./checks { Check }
import ./model

// Plays the scene on a new machine. Each pair is the path of a file there, and its bytes.
pub fn with_files(files: [(Str, [u8])], scene: fn()) {
  scenarios.run(main, autostart: false, () => {
    for (path, bytes) in files { write_file(path, bytes) }
    scene()
  })
}

// These bytes add up to 0x1ca.
pub const small_rom = "ABCD0000"
pub const needs_one_more = "check boot sum8 over 0-7 equals 0xcb\nspare 6-7"

pub fn with_small_rom(scene: fn()) {
  with_files([("rom", small_rom), ("checks", needs_one_more)], scene)
}

fn refusal(message: Str) -> CommandResult {
  CommandResult { exit_code: 2, stderr: "rombalance: {message}\n" }
}

test "prints the patch, and writes the ROM only if it's asked to" with scenarios {
  with_small_rom(() => {
    patch = "0x0007: 30 -> 31\nbalanced: every check passes with 1 byte changed\n"
    expect run_command("rom checks") == CommandResult { stdout: patch }
    expect read_file("out") is none
    expect run_command("rom checks -o out") == CommandResult { stdout: patch }
    expect read_file("out") == "ABCD0001" and read_file("rom") == "ABCD0000"
  })
}

test "the examples in README.md" with scenarios {
  checks = """
    check program sum16 over 0x00-0x2f at 0x30
    check parity  xor8  over 0x00-0x3f equals 0
    check whole   crc16 over 0x00-0x3f equals 0x1d0f poly 0x1021 init 0xffff
    spare 0x30-0x31   # the stored sum
    spare 0x38-0x3f   # padding
    """

  stdout = """
    0x0030: 20 -> 09
    0x0031: 20 -> cd
    0x0039: 20 -> 38
    0x003a: 20 -> fe
    0x003b: 20 -> 39
    balanced: every check passes with 5 bytes changed

    """

  second_patch = """
    0x0031: cd -> cf
    0x0039: 38 -> 60
    0x003a: fe -> 5b
    0x003b: 39 -> c4
    balanced: every check passes with 4 bytes changed

    """

  with_files([("rom", "COMET ALLEY: 5 BALLS PER GAME".pad_end(64)), ("checks", checks)], () => {
    expect run_command("rom checks -o out") == CommandResult { stdout }
    expect run_command("out checks").stdout == "unchanged: every check already passes\n"

    balanced = read_file_bytes("out") else panic("the ROM wasn't saved")
    write_file("second", balanced.replace("5 BALLS", "7 BALLS"))
    write_file("checks", checks + "\nkeep 0x3e-0x3f")
    expect run_command("second checks --original out") == CommandResult { stdout: second_patch }

    write_file("factory", "COMET ALLEY: 3 BALLS PER GAME".pad_end(64))
    refused = run_command("second checks --original factory")
    expect refused.exit_code == 1 and refused.stdout.ends_with("{kept} 0x0030-0x0031\n")
  })
}

test "a ROM that already passes is left alone" with scenarios {
  checks = "check boot sum8 over 0-7 equals 0xca\nspare 0-7"
  with_files([("rom", small_rom), ("checks", checks)], () => {
    expect run_command("rom checks -o out")
      == CommandResult { stdout: "unchanged: every check already passes\n" }
    expect read_file("out") == "ABCD0000"
  })
}

test "a patch in spare space is kept" with scenarios {
  with_small_rom(() => {
    write_file("unpatched", "ABCD000?")
    write_file("keeping", needs_one_more + "\nkeep 7")
    arguments = each("rom checks --original unpatched", "rom keeping")
    expect run_command("{arguments} -o out").exit_code == 0
    expect read_file("out") == "ABCD0010"
  })
}

test "a keep line and the original both count, when they're given together" with scenarios {
  checks = needs_one_more + "\nspare 5\nkeep 7"
  with_files([("rom", small_rom), ("checks", checks)], () => {
    write_file("unpatched", "ABCD00?0")
    expect run_command("rom checks --original unpatched -o out").exit_code == 0
    expect read_file("out") == "ABCD0100"
  })
}

test "a comment ends with its line, even if that's at a bare carriage return" with scenarios {
  checks = needs_one_more + " # padding\rkeep 7"
  with_files([("rom", small_rom), ("checks", checks)], () => {
    expect run_command("rom checks -o out").exit_code == 0
    expect read_file("out") == "ABCD0010"

    write_file("two", "check a sum8 over 0 equals 0x41 # passes\rcheck b sum8 over 1 equals 0\r")
    expect run_command("rom two").exit_code == 1
  })
}

test "an impossible job names its checks, and leaves the output as it was" with scenarios {
  checks = needs_one_more + "\ncheck wide sum16 over 0-7 equals 0x1ca"
  with_files([("rom", small_rom), ("checks", checks)], () => {
    write_file("out", "old")
    stdout = """
      unsatisfied: boot computes 0xca but expects 0xcb
      impossible: no setting of the spare bits passes boot and wide together

      """

    expect run_command("rom checks -o out") == CommandResult { exit_code: 1, stdout }
    expect read_file("out") == "old"
  })
}

test "a timeout has its own words and exit code, and writes nothing" with scenarios {
  with_small_rom(() => {
    stdout = """
      unsatisfied: boot computes 0xca but expects 0xcb
      timed out: a patch may still exist for boot, so try more spare bytes or a longer --time-limit

      """

    expect run_command("rom checks -o out --time-limit 0s")
      == CommandResult { exit_code: 3, stdout }
    expect read_file("out") is none
  })
}

const kept = "kept: these spare bytes differ from --original:"

test "a stored sum that differs from the original is kept, and the report says so" with scenarios {
  checks = "check program sum8 over 0-1 at 2\nspare 2"
  with_files([("rom", "12b."), ("unpatched", "01a."), ("checks", checks)], () => {
    stdout = """
      unsatisfied: program computes 0x63 but expects 0x62
      impossible: no setting of the spare bits passes program
      {kept} 0x0002

      """

    expect run_command("rom checks --original unpatched") == CommandResult { exit_code: 1, stdout }

    patch = "0x0002: 62 -> 63\nbalanced: every check passes with 1 byte changed\n"
    write_file("unpatched", "02b.")
    expect run_command("rom checks --original unpatched") == CommandResult { stdout: patch }
  })
}

test "the kept line joins neighbors, and has only bytes that could have helped" with scenarios {
  checks = """
    check bank sum8 over 6-8 0-7 equals 0
    spare 1-4
    spare 5 mask 0
    spare 6-10 mask 0x0f
    keep 3
    """

  stdout = """
    unsatisfied: bank computes 0x36 but expects 0x00
    impossible: no setting of the spare bits passes bank
    {kept} 0x0001-0x0002 0x0004 0x0006-0x0008

    """

  with_files([("rom", "b".repeat(12)), ("unpatched", "a".repeat(12)), ("checks", checks)], () => {
    expect run_command("rom checks --original unpatched") == CommandResult { exit_code: 1, stdout }
  })
}

test "one kept line serves all the checks that are named, and no other" with scenarios {
  with_files([("rom", "ABBA"), ("unpatched", "AAAA")], () => {
    checks = "check low sum8 over 0-1 equals 0x82\ncheck high xor8 over 2-3 equals 0\n"
    both = """
      unsatisfied: low computes 0x83 but expects 0x82
      unsatisfied: high computes 0x03 but expects 0x00
      impossible: no setting of the spare bits passes low
      impossible: no setting of the spare bits passes high
      {kept} 0x0001-0x0002

      """

    low = """
      unsatisfied: low computes 0x83 but expects 0x82
      impossible: no setting of the spare bits passes low

      """

    patch = "0x0003: 41 -> 42\nbalanced: every check passes with 1 byte changed\n"
    write_file("checks", checks + "spare 1-2")
    expect run_command("rom checks --original unpatched")
      == CommandResult { exit_code: 1, stdout: both }

    write_file("checks", checks + "spare 2-3")
    expect run_command("rom checks --original unpatched")
      == CommandResult { exit_code: 1, stdout: low }

    write_file("rom", "AABA")
    expect run_command("rom checks --original unpatched") == CommandResult { stdout: patch }
  })
}

// `wide` passes but is in the conflict, and `other` is unsatisfied but isn't.
test "the kept line follows the impossible and timed out lines" with scenarios {
  checks = """
    check boot  sum8  over 0 7   equals 0x72
    check wide  sum16 over 2 7   equals 0x73
    check other sum8  over 4 6-7 equals 0
    spare 0-7
    """

  (limit, addresses) = each(("5s", "0x0000 0x0002"), ("0s", "0x0000 0x0004"))
  with_files([("rom", "ABCD0000"), ("unpatched", "??????00"), ("checks", checks)], () => {
    result = run_command("rom checks --original unpatched --time-limit {limit}")
    expect result.stdout.contains("unsatisfied: other")
    expect result.stdout.ends_with("\n{kept} {addresses}\n")
  })
}

test "a timeout has a kept line too, with addresses as wide as a patch's" with scenarios {
  (size, addresses) = each((0x10000, "0x0002-0x0003"), (0x10001, "0x00002-0x00003"))
  checks = "check boot sum16 over 0-1 at 2\nspare 1-3"
  stdout = """
    unsatisfied: boot computes 0x0083 but expects 0x4344
    timed out: a patch may still exist for boot, so try more spare bytes or a longer --time-limit
    {kept} {addresses}

    """

  (rom, original) = ("ABCD".pad_end(size), "AB".pad_end(size))
  with_files([("rom", rom), ("unpatched", original), ("checks", checks)], () => {
    expect run_command("rom checks --original unpatched --time-limit 0s")
      == CommandResult { exit_code: 3, stdout }
  })
}

// A range as a description writes it, and the addresses that it has.
data Drawn { text: Text, addresses: List<Int> }

fn draw_range(edit rng: random.Rng, rom_size: Int, max_size: Int) -> Drawn {
  size = 1 + rng.below(max_size)
  first = rng.below(rom_size - size + 1)
  Drawn { text: "{first}-{first + size - 1}", addresses: List.filled_by(size, i => first + i) }
}

test "the kept line is the one that asking about each byte gives" (seed: u32, has_time: Bool)
    with scenarios {
  var rng = random.new(seed), checks = "", reads = List<List<Int>>(), spare = List<Int>()
  rom = rng.bytes(16)
  original = rom.map(byte => if rng.chance(0.8) { byte ^ (u8(1) << rng.below(8)) } else { byte })
  for index in 0..3 {
    ranges = List.filled_by(2, _ => draw_range(edit rng, rom.size, 4))
    stored = rng.below(rom.size - 1)
    checks.add("check c{index} sum16 over {ranges[0].text} {ranges[1].text} at {stored}\n")
    reads.push(ranges[0].addresses + ranges[1].addresses + [stored, stored + 1])
  }

  for mask in [0, 0x01, 0xf0, 0xff] {
    range = draw_range(edit rng, rom.size, 10)
    checks.add("spare {range.text} mask {mask}\n")
    if mask != 0 { spare.extend(range.addresses) }
  }

  keep = draw_range(edit rng, rom.size, 3)
  checks.add("keep {keep.text}")
  with_files([("rom", rom), ("unpatched", original), ("checks", checks)], () => {
    limit = if has_time { "" } else { "--time-limit 0s" }
    result = run_command("rom checks --original unpatched {limit}")
    expect result.stderr == ""
    verdicts = result.stdout.lines()
      .filter(line => line.starts_with("impossible:") or line.starts_with("timed out:"))
    var listed = Set<Int>(), expected = ""
    for index, addresses in reads {
      if not verdicts.any(line => line.contains("c{index}")) { continue }
      listed.extend(
        addresses.filter(
          at => spare.has(at) and not keep.addresses.has(at) and rom[at] != original[at]
        )
      )
    }

    for at in listed.keys().sorted() {
      if not listed.has(at - 1) {
        expected.add(" 0x{at.hex(4)}")
      } else if not listed.has(at + 1) {
        expected.add("-0x{at.hex(4)}")
      }
    }

    (_, ending) = result.stdout.cut_text(kept)
    if listed.is_empty() { expect ending is none } else { expect ending == "{expected}\n" }
  })
}

test "the output can't be an input" with scenarios {
  with_small_rom(() => {
    write_file("unpatched", "ABCD000?")
    expect run_command("rom checks --original unpatched -o {each("./rom", "checks", "unpatched")}")
      == refusal("--out is one of the inputs")
  })
}

test "bad input is refused" with scenarios {
  with_small_rom(() => {
    write_file("short", "ABC")
    write_file("empty", "")
    expect run_command("none checks") == refusal(`"none": no such file or folder`)
    expect run_command("rom empty") == refusal("empty: it describes no checks")
    expect run_command("empty checks")
      == refusal("checks:1: 0-7 goes past the end of the ROM, which has 0 bytes")
    expect run_command("rom checks --original short")
      == refusal("the ROM's size is 8, but the original's is 3")
    expect run_command("rom").exit_code == 2
  })
}

test "a ROM that can't be saved isn't reported as balanced" with scenarios {
  with_small_rom(() => {
    result = run_command("rom checks -o nowhere/out")
    expect result.exit_code == 4 and result.stdout == ""
  })
}

test "whatever fails, the output is the old file or the whole new one" with scenarios {
  with_small_rom(() => {
    write_file("out", "old")
    check_all_or_nothing("rom checks -o out")
  })
}

test "two runs with the same output act as if one ran after the other" with scenarios {
  with_small_rom(() => {
    write_file("keeping", needs_one_more + "\nkeep 7")
    check_concurrent("rom checks -o out", "rom keeping -o out")
  })
}

// Each pair is a file's name and its bytes.
fn write_set(folder: Str, files: [(Str, Str)]) {
  for (name, bytes) in files { write_file("{folder}/{name}", bytes) }
}

const one_chip =
  "chip u6.bin at 0x8000\ncheck program sum8 over 0x8000-0x8001 at 0x8002\nspare 0x8002"

fn with_two_chips(scene: fn()) {
  checks = """
    check program sum16 over 0x8000-0x8006 at 0x8007
    spare 0x8007-0x8008
    chip u6.bin at 0x8000
    chip u7.bin at 0x8004
    """

  with_files([("checks", checks)], () => {
    write_set("patched", [("u6.bin", "5 BA"), ("u7.bin", "LLS.."), ("notes.txt", "not a chip\n")])
    scene()
  })
}

test "a check may cross chips, and --out gets every chip and nothing else" with scenarios {
  stdout = """
    u7.bin:0x0003: 2e -> 01
    u7.bin:0x0004: 2e -> c3
    balanced: every check passes with 2 bytes changed

    """

  with_two_chips(() => {
    expect run_command("patched checks -o {each("out", "out/")}") == CommandResult { stdout }
    expect read_file("out/u6.bin") == "5 BA" and read_file("out/notes.txt") is none
    expect read_file_bytes("out/u7.bin") == concat(["LLS", [0x01, 0xc3]])
    expect read_file("patched/u7.bin") == "LLS.."

    expect run_command("out checks -o again").stdout == "unchanged: every check already passes\n"
    expect read_file_bytes("again/u7.bin") == read_file_bytes("out/u7.bin")
  })
}

test "words and a stored value may be split between even and odd chips" with scenarios {
  checks = """
    chip odd.bin at 0x100001 step 2
    chip even.bin at 0x100000 step 2
    check program sum16 over 0x100000-0x100005 at 0x100006 words
    spare 0x100006-0x100007
    """

  stdout = """
    odd.bin:0x0003: 2e -> 2c
    even.bin:0x0003: 2e -> ca
    balanced: every check passes with 2 bytes changed

    """

  with_files([("checks", checks)], () => {
    write_set("patched", [("odd.bin", "bdf."), ("even.bin", "ACE.")])
    expect run_command("patched checks") == CommandResult { stdout }
  })
}

test "a byte is the same by its address and by its chip's name" with scenarios {
  checks = """
    chip 720-30.lo at 0x4000 step 2
    chip 720-31.hi at 0x4001 step 2
    check pair xor8 over 0x4000-0x400b equals 0x0
    check low sum16 over 720-30.lo:0x0-0x3 at 720-30.lo:0x4 little
    spare {each("0x4008-0x400b", "720-30.lo:4-5 720-31.hi:4-5")}
    keep {each("720-31.hi:0x5", "0x400b")}
    """

  stdout = """
    720-30.lo:0x0004: 2e -> 0a
    720-30.lo:0x0005: 2e -> 01
    720-31.hi:0x0004: 2e -> 2d
    balanced: every check passes with 3 bytes changed

    """

  with_files([("checks", checks)], () => {
    write_set("patched", [("720-30.lo", "ABCD.."), ("720-31.hi", "wxyz..")])
    expect run_command("patched checks") == CommandResult { stdout }
  })
}

test "a set with no patch gets a kept line, and no folder" with scenarios {
  checks = """
    chip odd.bin at 0x101 step 2
    chip even.bin at 0x100 step 2
    check bank sum8 over odd.bin:0x1-0x3 0x100 even.bin:0x1 0x106 equals 0x46
    spare 0x100-0x107
    """

  stdout = """
    unsatisfied: bank computes 0x4c but expects 0x46
    impossible: no setting of the spare bits passes bank
    {kept} odd.bin:0x0001-0x0003 even.bin:0x0000-0x0001 even.bin:0x0003

    """

  with_files([("checks", checks)], () => {
    write_set("patched", [("odd.bin", "abbb"), ("even.bin", "bbab")])
    write_set("factory", [("odd.bin", "aaaa"), ("even.bin", "aaaa")])

    // The second run would be refused if the first had made the folder.
    for _ in 0..2 {
      expect run_command("patched checks --original factory -o out")
        == CommandResult { exit_code: 1, stdout }
    }
  })
}

test "an address on no chip is refused, with its line" with scenarios {
  checks = """
    chip u6.bin at 0x8000
    chip u7.bin at 0x8004 step 2
    check program sum8 over 0x8000-0x800a equals 0x0
    spare 0x8000
    """

  with_files([("checks", checks)], () => {
    write_set("patched", [("u6.bin", "ABCD"), ("u7.bin", "EFGH")])
    expect run_command("patched checks")
      == refusal("checks:3: 0x8000-0x800a has 0x8005, which lies on no chip")
  })
}

test "a set's --out can't exist already" with scenarios {
  with_files([("checks", one_chip)], () => {
    write_set("patched", [("u6.bin", "02a.")])
    write_file("balanced/u6.bin", "01a.")
    out = each("balanced", "patched", "patched/u6.bin", "checks")
    expect run_command("patched checks -o {out}") == refusal("--out already exists")
    expect read_file("balanced/u6.bin") == "01a." and read_file("patched/u6.bin") == "02a."
  })
}

test "a set's bad files are refused" with scenarios {
  with_two_chips(() => {
    write_set("lacking", [("u6.bin", "5 BA")])
    write_set("blank", [("u6.bin", "5 BA"), ("u7.bin", "")])
    write_set("shifted", [("u6.bin", "5 BAL"), ("u7.bin", "LS..")])
    missing = refusal(`"lacking/u7.bin": no such file or folder`)
    no_folder = refusal("patched/u6.bin isn't a folder, but the description has chip lines")
    expect run_command("lacking checks") == missing
    expect run_command("blank checks") == refusal("u7.bin is empty")
    expect run_command("shifted checks") == refusal("checks:4: u7.bin shares 0x8004 with u6.bin")
    expect run_command("patched/u6.bin checks") == no_folder
    expect run_command("patched checks --original patched/u6.bin") == no_folder
    expect run_command("patched checks --original lacking") == missing
    expect run_command("patched checks --original blank")
      == refusal("u7.bin's size is 5, but the original's is 0")
    expect run_command("patched checks --original shifted")
      == refusal("u6.bin's size is 4, but the original's is 5")
  })
}

test "a set that can't be saved isn't reported as balanced" with scenarios {
  with_two_chips(() => {
    stderr = "rombalance: \"nowhere/out\": no such file or folder\n"
    expect run_command("patched checks -o nowhere/out") == CommandResult { exit_code: 4, stderr }
  })
}

test "whatever fails, a set's folder is whole or isn't there" with scenarios {
  with_two_chips(() => check_all_or_nothing("patched checks -o out"))
}

test "of two runs that make the same folder, just one succeeds" with scenarios {
  with_two_chips(() => {
    write_set("other", [("u6.bin", "7 BA"), ("u7.bin", "LLS..")])

    // A run that finds this out after its search has failed to write, and wasn't refused.
    busy: List<Text> = [`"out": it already exists`, `"out": it's busy`]
    check_concurrent("patched checks -o out", "other checks -o out", busy: busy)
  })
}

test "burn names the chips that the patch or the balancing changed, and no other" with scenarios {
  checks = """
    chip boot.bin at 0xfffffffc
    chip sound.bin at 0x2000
    chip game.bin at 0x0
    check game sum8 over 0x0-0x1 at 0xffffffff
    check sound xor8 over sound.bin:0x0-0x1 equals 0x0
    spare boot.bin:0x3
    spare 0x2001
    """

  stdout = """
    boot.bin:0x0003: 63 -> 66
    balanced: every check passes with 1 byte changed
    burn: boot.bin game.bin

    """

  with_files([("checks", checks)], () => {
    write_set("patched", [("boot.bin", "go!c"), ("sound.bin", "00"), ("game.bin", "15")])
    write_set("factory", [("boot.bin", "go!c"), ("sound.bin", "00"), ("game.bin", "12")])
    expect run_command("patched checks --original factory -o balanced") == CommandResult { stdout }
  })
}

test "a set that already passes has a burn line too, unless it's the original" with scenarios {
  checks = """
    chip u6.bin at 0x8000
    chip u7.bin at 0x8002
    check program sum16 over 0x8000-0x8003 equals 0x10a
    spare 0x8000
    """

  unchanged = "unchanged: every check already passes\n"
  with_files([("checks", checks)], () => {
    write_set("patched", [("u6.bin", "AB"), ("u7.bin", "DC")])
    write_set("factory", [("u6.bin", "AB"), ("u7.bin", "CD")])
    expect run_command("patched checks --original factory")
      == CommandResult { stdout: "{unchanged}burn: u7.bin\n" }
    expect run_command("patched checks --original patched") == CommandResult { stdout: unchanged }
  })
}

// Draws up to `max_size` bytes in either form of address. The set has to have no gaps.
fn draw_in_set(edit rng: random.Rng, set: model.Mapped, max_size: Int) -> Drawn {
  chip = set.board.chips[rng.below(set.board.chips.size)]
  offset = rng.below(chip.span.size())
  first = set.cpu_addresses[chip.span.start + offset]
  if rng.chance(0.5) {
    addresses = set.cpu_addresses.filter(at => first <= at < first + max_size).sorted()
    return Drawn { text: "{first}-{first + addresses.size - 1}", addresses }
  }

  addresses = set.cpu_addresses[chip.span.start + offset..chip.span.end].first_items(max_size)
  Drawn { text: "{chip.socket.name}:{offset}-{offset + addresses.size - 1}", addresses }
}

// `memory` has the byte at each CPU address.
fn file_of(chip: Chip, memory: [u8]) -> List<u8> {
  model.cpu_addresses_of(chip.socket, chip.span.size()).map(at => memory[at])
}

// Each job is made from a memory that passes, by scrambling the bits that may change.
test "burning the named chips gives a set that passes, and keeps the patch" (seed: u32)
    with scenarios {
  var rng = random.new(seed), lines = List<Text>()
  set = model.random_set(edit rng, base: 0, size: 32)
  var patched = rng.bytes(32), masks = List.filled(32, u8(0)), on_cpu = List<Check>()
  for index in 0..3 {
    (over, stored) = (draw_in_set(edit rng, set, 20), draw_in_set(edit rng, set, 2))
    check = model.check_over(over.addresses, stored.addresses, is_crc: rng.chance(0.5), patched)
    kind = match check.formula {
      :crc(crc) => "crc{check.width()} poly {crc.poly} xorout {crc.xor_out}"
      else => "sum{check.width()} init {check.init}"
    }

    lines.push("check c{index} {kind} over {over.text} at {stored.text.cut('-').0}")
    on_cpu.push(check)
  }

  for mask in [u8(0xff), 0xff, 0x0f, 0x81] {
    spare = draw_in_set(edit rng, set, 8)
    lines.push("spare {spare.text} mask {mask}")
    for at in spare.addresses { masks[at] |= mask }
  }

  keep = draw_in_set(edit rng, set, 4)
  lines.push("keep {keep.text}")
  var memory = patched.map(byte => if rng.chance(0.08) { ~byte } else { byte })
  for at, edit mask in masks {
    if keep.addresses.has(at) or memory[at] != patched[at] { mask = 0 }
    flips = mask & u8(rng.below(256))
    patched[at] ^= flips
    memory[at] ^= flips
  }

  with_files([], () => {
    for chip in set.board.chips {
      lines.push("chip {chip.socket.name} at {chip.socket.cpu_address} step {chip.socket.step}")
      write_file("patched/{chip.socket.name}", file_of(chip, patched))
      write_file("factory/{chip.socket.name}", file_of(chip, memory))
    }

    write_file("checks", lines.join("\n"))
    result = run_command("patched checks --original factory -o out")
    expect result.exit_code == 0
    to_burn = (result.stdout.cut_text("burn:").1 else "").words().list()
    for chip in set.board.chips {
      saved = read_file_bytes("out/{chip.socket.name}") else panic("a chip wasn't saved")
      expect to_burn.has(chip.socket.name) == (saved != file_of(chip, memory))
      expect saved.size == chip.span.size()
      for offset, at in model.cpu_addresses_of(chip.socket, saved.size) {
        memory[at] = saved[offset]
      }
    }

    expect on_cpu.all(check => model.passes(check, memory))
    for at, mask in masks { expect (memory[at] ^ patched[at]) & ~mask == 0 }
  })
}

test "the set in README.md" with scenarios {
  checks = """
    chip even.bin  at 0x8000 step 2
    chip odd.bin   at 0x8001 step 2
    chip sound.bin at 0xf000
    check program sum16 over 0x8000-0x803d 0xf000-0xf00f at 0x803e words
    check odd     sum8  over odd.bin:0x00-0x1d at odd.bin:0x1e
    spare 0x803e-0x803f odd.bin:0x1e
    """

  stdout = """
    even.bin:0x001f: 20 -> ae
    odd.bin:0x001e: 20 -> 15
    odd.bin:0x001f: 20 -> b2
    balanced: every check passes with 3 bytes changed
    burn: even.bin odd.bin

    """

  with_files([("checks", checks)], () => {
    for (folder, balls) in [("factory", 3), ("patched", 5)] {
      write_file("{folder}/even.bin", "CMTALY  AL".pad_end(32))
      write_file("{folder}/odd.bin", "OE LE:{balls}BLS".pad_end(32))
      write_file("{folder}/sound.bin", "CHIMES".pad_end(16))
    }

    expect run_command("patched checks --original factory -o balanced") == CommandResult { stdout }
  })
}

// Each file at any depth below `folder`, as its path and its bytes in hex.
fn files_below(folder: Str) -> List<Text> {
  main_host().edit_disk(disk => {
    disk.files
      .filter_map((path, bytes) => { "{try path.strip_prefix("{folder}/")} {codec.hex(bytes)}" })
      .sorted()
  })
}

const old_set: List<(Text, Text)> = [
  ("u6.bin", "5 BA"),
  ("u7.bin", "LLS??"),
  ("u9.bin", "01a"),
  ("logs/first.txt", "5 balls\n"),
]

// The set in `patched` needs a patch, and `balanced` is left from an earlier run.
fn with_old_set(scene: fn()) {
  with_two_chips(() => {
    write_file("patched/u6.bin", "7 BA")
    for (name, bytes) in old_set { write_file("balanced/{name}", bytes) }
    scene()
  })
}

const new_set: List<Text> = ["u6.bin 37204241", "u7.bin 4c4c5301c5"]

test "--replace leaves the new set in the folder, and nothing else" with scenarios {
  stdout = """
    u7.bin:0x0003: 2e -> 01
    u7.bin:0x0004: 2e -> c5
    balanced: every check passes with 2 bytes changed

    """

  with_old_set(() => {
    out = each("balanced", "new", "patched/below")
    for _ in 0..2 {
      expect run_command("patched checks -o {out}{each("", "/")} --replace")
        == CommandResult { stdout }
      expect files_below(out) == new_set
    }

    expect run_command("{out} checks --original patched")
      == CommandResult { stdout: "unchanged: every check already passes\nburn: u7.bin\n" }
    write_file("stale", "chip u9.bin at 0x0\ncheck old sum8 over 0x0-0x1 at 0x2\n")
    expect run_command("{out} stale") == refusal("\"{out}/u9.bin\": no such file or folder")
  })
}

test "a set that already passes replaces the old one too" with scenarios {
  with_old_set(() => {
    write_file("patched/u7.bin", concat(["LLS", [0x01, 0xc5]]))
    expect run_command("patched checks -o balanced --replace")
      == CommandResult { stdout: "unchanged: every check already passes\n" }
    expect files_below("balanced") == new_set
  })
}

test "a run that finds no patch leaves the old set as it was" with scenarios {
  checks = """
    chip u6.bin at 0x8000
    check program sum8 over 0x8000-0x8001 at 0x8002
    spare 0x8002 mask 0x0f
    """

  stdout = """
    unsatisfied: program computes 0x63 but expects 0x2e
    impossible: no setting of the spare bits passes program

    """

  with_files([("checks", checks)], () => {
    write_set("patched", [("u6.bin", "12.")])
    write_set("balanced", [("u6.bin", "01a"), ("logs/first.txt", "ok")])
    write_file("slow", "chip u6.bin at 0\ncheck program sum8 over 0-2 equals 0\nspare 1-2")
    expect run_command("patched checks --replace -o balanced")
      == CommandResult { exit_code: 1, stdout }
    expect run_command("patched slow --replace -o balanced --time-limit 0s").exit_code == 3
    expect files_below("balanced") == ["logs/first.txt 6f6b", "u6.bin 303161"]
    expect run_command("balanced checks").stdout == "unchanged: every check already passes\n"
  })
}

test "--replace needs --out, and for a set that can't be a file" with scenarios {
  with_two_chips(() => {
    write_file("balanced", "not a set\n")
    expect run_command("patched checks -o {each("balanced", "balanced/", "checks")} --replace")
      == refusal("--out isn't a folder")
    expect read_file("balanced") == "not a set\n"
    expect run_command("{each("patched", "patched/u6.bin")} checks --replace")
      == refusal("--replace needs --out (see --help)")
    expect run_command("--help").stdout.contains("--replace")
  })
}

test "--replace changes nothing for one ROM" with scenarios {
  checks = "check program sum8 over 0x0-0x1 at 0x2\nspare 0x2\n"
  with_files([("rom", "12."), ("checks", checks), ("out", "01a")], () => {
    stdout = "0x0002: 2e -> 63\nbalanced: every check passes with 1 byte changed\n"
    expect run_command("rom checks -o out --replace") == CommandResult { stdout }
    expect read_file("out") == "12c"

    write_file("folder/kept", "ok")
    out = each("rom", "folder")
    expect run_command("rom checks -o {out} --replace") == run_command("rom checks -o {out}")
    expect read_file("rom") == "12." and read_file("folder/kept") == "ok"
  })
}

test "--replace never removes an input" with scenarios {
  (inputs, verb) = each(
    ("balanced checks", "is"),
    ("patched checks --original ./balanced/", "is"),
    ("balanced/work/patched checks", "holds"),
    ("patched checks --original balanced/work/patched", "holds"),
    ("patched balanced/checks", "holds"),
  )

  with_old_set(() => {
    write_set("balanced/work/patched", [("u6.bin", "7 BA"), ("u7.bin", "LLS..")])
    write_file("balanced/checks", read_file("checks") else panic("there's no description"))
    before = files_below("balanced")
    expect run_command("{inputs} -o balanced --replace")
      == refusal("--out {verb} one of the inputs")
    expect files_below("balanced") == before
  })
}

test "whatever fails, the folder has the old set or the whole new one" with scenarios {
  set_time_limit(120s)
  with_old_set(() => check_all_or_nothing("patched checks -o balanced --replace"))
}

test "if the new set can't be written, the exit code is 4 and the old set stays" with scenarios {
  with_old_set(() => {
    before = files_below("balanced")
    room = each(0..9)  // The chips have 9 bytes.
    main_host().edit_disk(disk => { disk.free_bytes = room })
    result = run_command("patched checks -o balanced --replace")
    expect result.exit_code == 4 and result.stdout == "" and files_below("balanced") == before
  })
}

// The sync that follows the swap is the one failure that comes too late to leave the old set where
// it was. It's then kept beside the new one.
test "whichever change the disk fails, only exit code 0 costs the old set" with scenarios {
  with_old_set(() => {
    var outcomes = List<Text>()
    before = files_below("balanced")
    for passing in 0..30 {
      out = "out{passing}"
      for (name, bytes) in old_set { write_file("{out}/{name}", bytes) }
      main_host().edit_disk(disk => { disk.failing_changes = [passing] })
      result = run_command("patched checks -o {out} --replace")
      main_host().edit_disk(disk => disk.failing_changes.clear())

      is_replaced = files_below(out) == new_set
      outcomes.push("{result.exit_code} {if is_replaced { "new" } else { "old" }}")
      if not is_replaced {
        expect files_below(out) == before
      } else if result.exit_code != 0 {
        beside = files_below(".partial-tree-of-{out}")
        expect before.all(file => beside.any(moved => moved.ends_with(file)))
      }
    }

    expect outcomes.count(outcome => outcome == "4 new") == 1
    outcomes.dedup()
    expect outcomes == ["4 old", "4 new", "0 new"]
  })
}

test "two runs that replace the same folder act as if one ran after the other" with scenarios {
  with_old_set(() => {
    write_set("other", [("u6.bin", "9 BA"), ("u7.bin", "LLS..")])
    options = "checks --replace -o {each("balanced", "new")}"
    busy: List<Text> = ["it's busy"]
    check_concurrent("patched {options}", "other {options}", busy: busy)
  })
}

const one_chip_patch = "u6.bin:0x0002: 2e -> 63\nbalanced: every check passes with 1 byte changed\n"
const removal = "saving to --out would remove one of the inputs"

test "an input that's left from an earlier save of --out is refused" with scenarios {
  left = ".partial-tree-of-out/.partial-tree-1"
  with_files([("checks", one_chip)], () => {
    write_set("patched", [("u6.bin", "12.")])
    write_file("{left}/u6.bin", "11.")
    expect run_command("{left} checks -o out") == refusal(removal)
    expect read_file("out/u6.bin") is none

    write_file("out/u6.bin", "01a")
    expect run_command("patched checks --original {left} -o out {each("--replace", "")}")
      == refusal(removal)
    expect read_file("{left}/u6.bin") == "11." and read_file("out/u6.bin") == "01a"

    expect run_command("patched checks --original {left} -o rescued")
      == CommandResult { stdout: "{one_chip_patch}burn: u6.bin\n" }
  })
}

test "an option with a value can't be given twice" with scenarios {
  (options, name) = each(
    ("--original first --original second -o out", "--original"),
    ("--original=first -o out --original first", "--original"),
    ("--out other -o out", "--out"),
    ("-o other -o out", "--out"),
    ("--time-limit 1s -o out --time-limit 2s", "--time-limit"),
  )

  checks = "check a sum8 over 0-3 equals 0\nspare 2-3"
  with_files([("rom", "12.X"), ("checks", checks), ("first", "11.."), ("second", "11.X")], () => {
    expect run_command("rom checks {options}") == refusal("{name} was given twice (see --help)")
    expect read_file("out") is none and read_file("other") is none
    expect run_command("rom checks -o out --replace --replace").exit_code == 0
  })
}

test "a set's --out may end in a dot" with scenarios {
  with_files([("checks", one_chip)], () => {
    write_set("patched", [("u6.bin", "12.")])
    write_file("out/u6.bin", "01.")
    expect run_command("patched checks -o out/. --replace")
      == CommandResult { stdout: one_chip_patch }
    expect run_command("out checks --original patched")
      == CommandResult { stdout: "unchanged: every check already passes\nburn: u6.bin\n" }
  })
}

test "two banks under a sum of words are mended by a byte each" with scenarios {
  bank = concat(["5 BALLS ", "3 BALLS ".repeat(1021), List.filled(16, u8(0xff))])
  checks = """
    check lo  sum8 over 0-0x1fff equals 0x2e
    check hi  sum8 over 0x2000-0x3fff equals 0x2e
    check all sum16 words over 0-0x3fff equals 0x14bc
    spare 0x1ff0-0x1fff 0x3ff0-0x3fff
    """

  stdout = "0x1ff0: ff -> fd\n0x3ff0: ff -> fd\nbalanced: every check passes with 2 bytes changed\n"
  with_files([("rom", bank + bank), ("checks", checks)], () => {
    expect run_command("rom checks") == CommandResult { stdout }
  })
}

test "two banks with masks are mended by a byte each" with scenarios {
  checks = """
    check lo sum8 over 0x0-0x9 equals 0xdd
    check hi sum8 over 0xa-0x13 equals 0xdd
    check all sum16 over 0x0-0x13 equals 0x2696 words
    spare 8-9 mask 0xf
    spare 18-18 mask 0xf
    """

  stdout = "0x0008: 7e -> 7c\n0x0012: 7e -> 7c\nbalanced: every check passes with 2 bytes changed\n"
  with_files([("rom", "5 BALLS ~~5 BALLS ~~"), ("checks", checks)], () => {
    expect run_command("rom checks") == CommandResult { stdout }
  })
}

test "one sum that's stored in its own range takes a few bytes" with scenarios {
  rom = concat(["8 BALLS ".repeat(7680), List.filled(4096, u8(0xff))])
  checks = "check a sum32 over 0-0xffff at 0xfffc little\nspare 0xfffc-0xffff 0xf000-0xf0ff"
  with_files([("rom", rom), ("checks", checks)], () => {
    expect run_command("rom checks").stdout.lines().last()
      == "balanced: every check passes with 4 bytes changed"
  })
}

test "a sum that's stored in its own range keeps to its masks" with scenarios {
  checks = """
    check a sum32 over 0x0-0x14 at 0x11 little
    spare 16-16
    spare 18-18 mask 0x2f
    spare 19-20 mask 0x2e
    """

  stdout = """
    0x0010: 7e -> 30
    0x0012: 2e -> 04
    0x0013: 2e -> 00
    0x0014: 2e -> 00
    balanced: every check passes with 4 bytes changed

    """

  with_files([("rom", "8 BALLS 8 BALLS ~...."), ("checks", checks)], () => {
    expect run_command("rom checks") == CommandResult { stdout }
  })
}
