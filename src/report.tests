import ./balance as balancing
import ./helpers { board_for, job_for }

// Both chips are blank. `big` has 0x10001 bytes, and `small` has 2.
fn report_for(lines: Str, original_byte: u8) -> List<Text> {
  described = "chip big at 0x100\nchip small at 0xfe\n{lines}"
  board = board_for(described, index => Size([0x10001, 2][index]))
  rom = List.filled(board.rom_size(), u8(0))
  original = List.filled(rom.size, original_byte)
  job = job_for(rom, described, original, board)
  text(job, balancing.balance(job, MonotonicTime.distant_future())).lines().map(line => copy line)
}

test "a patch follows the chip lines, with as many digits as each file alone would get" {
  expect report_for("check a sum16 init 0x1234 over 0xfe at 0xff\nspare 0xff-0x100", 0) == [
    "big:0x00000: 00 -> 34",
    "small:0x0001: 00 -> 12",
    "balanced: every check passes with 2 bytes changed",
    "burn: big small",
  ]
}

test "the kept line doesn't join the end of one file to the start of the next" {
  expect report_for("check a sum8 over 0xfe-0x10100 equals 1\nspare 0xfe-0x10100", 1).last()
    == "kept: these spare bytes differ from --original: big:0x00000-0x10000 small:0x0000-0x0001"
}
