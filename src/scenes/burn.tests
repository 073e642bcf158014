// Burning the chips that the `burn` line names gives the set that passed.
import random
import server/scenarios { CommandResult, read_file_bytes, run_command, write_file }
import /src/board { Chip }
import /src/checks { Check }
import /src/main { Drawn, with_files, write_set }
import /src/model

test "burn names the chips that the patch or the balancing changed, and no other" with scenarios {
  checks = """
    chip boot.bin at 0xfffffffc
    chip sound.bin at 0x2000
    chip game.bin at 0x0
    check game sum8 over 0x0-0x1 at 0xffffffff
    check sound xor8 over sound.bin:0x0-0x1 equals 0x0
    spare boot.bin:0x3
    spare 0x2001
    """

  stdout = """
    boot.bin:0x0003: 63 -> 66
    balanced: every check passes with 1 byte changed
    burn: boot.bin game.bin

    """

  with_files([("checks", checks)], () => {
    write_set("patched", [("boot.bin", "go!c"), ("sound.bin", "00"), ("game.bin", "15")])
    write_set("factory", [("boot.bin", "go!c"), ("sound.bin", "00"), ("game.bin", "12")])
    expect run_command("patched checks --original factory -o balanced") == CommandResult { stdout }
  })
}

test "a set that already passes has a burn line too, unless it's the original" with scenarios {
  checks = """
    chip u6.bin at 0x8000
    chip u7.bin at 0x8002
    check program sum16 over 0x8000-0x8003 equals 0x10a
    spare 0x8000
    """

  unchanged = "unchanged: every check already passes\n"
  with_files([("checks", checks)], () => {
    write_set("patched", [("u6.bin", "AB"), ("u7.bin", "DC")])
    write_set("factory", [("u6.bin", "AB"), ("u7.bin", "CD")])
    expect run_command("patched checks --original factory")
      == CommandResult { stdout: "{unchanged}burn: u7.bin\n" }
    expect run_command("patched checks --original patched") == CommandResult { stdout: unchanged }
  })
}

// Draws up to `max_size` bytes in either form of address. The set has to have no gaps.
fn draw_in_set(edit rng: random.Rng, set: model.Mapped, max_size: Int) -> Drawn {
  chip = set.board.chips[rng.below(set.board.chips.size)]
  offset = rng.below(chip.span.size())
  first = set.cpu_addresses[chip.span.start + offset]
  if rng.chance(0.5) {
    addresses = set.cpu_addresses.filter(at => first <= at < first + max_size).sorted()
    return Drawn { text: "{first}-{first + addresses.size - 1}", addresses }
  }

  addresses = set.cpu_addresses[chip.span.start + offset..chip.span.end].first_items(max_size)
  Drawn { text: "{chip.socket.name}:{offset}-{offset + addresses.size - 1}", addresses }
}

// `memory` has the byte at each CPU address.
fn file_of(chip: Chip, memory: [u8]) -> List<u8> {
  model.cpu_addresses_of(chip.socket, chip.span.size()).map(at => memory[at])
}

// Each job is made from a memory that passes, by scrambling the bits that may change.
test "burning the named chips gives a set that passes, and keeps the patch" (seed: u32)
    with scenarios {
  var rng = random.new(seed), lines = List<Text>()
  set = model.random_set(edit rng, base: 0, size: 32)
  var patched = rng.bytes(32), masks = List.filled(32, u8(0)), on_cpu = List<Check>()
  for index in 0..3 {
    (over, stored) = (draw_in_set(edit rng, set, 20), draw_in_set(edit rng, set, 2))
    check = model.check_over(over.addresses, stored.addresses, is_crc: rng.chance(0.5), patched)
    kind = match check.formula {
      :crc(crc) => "crc{check.width()} poly {crc.poly} xorout {crc.xor_out}"
      else => "sum{check.width()} init {check.init}"
    }

    lines.push("check c{index} {kind} over {over.text} at {stored.text.cut('-').0}")
    on_cpu.push(check)
  }

  for mask in [u8(0xff), 0xff, 0x0f, 0x81] {
    spare = draw_in_set(edit rng, set, 8)
    lines.push("spare {spare.text} mask {mask}")
    for at in spare.addresses { masks[at] |= mask }
  }

  keep = draw_in_set(edit rng, set, 4)
  lines.push("keep {keep.text}")
  var memory = patched.map(byte => if rng.chance(0.08) { ~byte } else { byte })
  for at, edit mask in masks {
    if keep.addresses.has(at) or memory[at] != patched[at] { mask = 0 }
    flips = mask & u8(rng.below(256))
    patched[at] ^= flips
    memory[at] ^= flips
  }

  with_files([], () => {
    for chip in set.board.chips {
      lines.push("chip {chip.socket.name} at {chip.socket.cpu_address} step {chip.socket.step}")
      write_file("patched/{chip.socket.name}", file_of(chip, patched))
      write_file("factory/{chip.socket.name}", file_of(chip, memory))
    }

    write_file("checks", lines.join("\n"))
    result = run_command("patched checks --original factory -o out")
    expect result.exit_code == 0
    to_burn = (result.stdout.cut_text("burn:").1 else "").words().list()
    for chip in set.board.chips {
      saved = read_file_bytes("out/{chip.socket.name}") else panic("a chip wasn't saved")
      expect to_burn.has(chip.socket.name) == (saved != file_of(chip, memory))
      expect saved.size == chip.span.size()
      for offset, at in model.cpu_addresses_of(chip.socket, saved.size) {
        memory[at] = saved[offset]
      }
    }

    expect on_cpu.all(check => model.passes(check, memory))
    for at, mask in masks { expect (memory[at] ^ patched[at]) & ~mask == 0 }
  })
}
