// The patch that's chosen for each kind of job.
import server/scenarios { CommandResult, run_command }
import /src/main { with_files }

test "two banks under a sum of words are mended by a byte each" with scenarios {
  bank = concat(["5 BALLS ", "3 BALLS ".repeat(1021), List.filled(16, u8(0xff))])
  checks = """
    check lo  sum8 over 0-0x1fff equals 0x2e
    check hi  sum8 over 0x2000-0x3fff equals 0x2e
    check all sum16 words over 0-0x3fff equals 0x14bc
    spare 0x1ff0-0x1fff 0x3ff0-0x3fff
    """

  stdout = "0x1ff0: ff -> fd\n0x3ff0: ff -> fd\nbalanced: every check passes with 2 bytes changed\n"
  with_files([("rom", bank + bank), ("checks", checks)], () => {
    expect run_command("rom checks") == CommandResult { stdout }
  })
}

test "two banks with masks are mended by a byte each" with scenarios {
  checks = """
    check lo sum8 over 0x0-0x9 equals 0xdd
    check hi sum8 over 0xa-0x13 equals 0xdd
    check all sum16 over 0x0-0x13 equals 0x2696 words
    spare 8-9 mask 0xf
    spare 18-18 mask 0xf
    """

  stdout = "0x0008: 7e -> 7c\n0x0012: 7e -> 7c\nbalanced: every check passes with 2 bytes changed\n"
  with_files([("rom", "5 BALLS ~~5 BALLS ~~"), ("checks", checks)], () => {
    expect run_command("rom checks") == CommandResult { stdout }
  })
}

test "one sum that's stored in its own range takes a few bytes" with scenarios {
  rom = concat(["8 BALLS ".repeat(7680), List.filled(4096, u8(0xff))])
  checks = "check a sum32 over 0-0xffff at 0xfffc little\nspare 0xfffc-0xffff 0xf000-0xf0ff"
  with_files([("rom", rom), ("checks", checks)], () => {
    expect run_command("rom checks").stdout.lines().last()
      == "balanced: every check passes with 4 bytes changed"
  })
}

test "a sum that's stored in its own range keeps to its masks" with scenarios {
  checks = """
    check a sum32 over 0x0-0x14 at 0x11 little
    spare 16-16
    spare 18-18 mask 0x2f
    spare 19-20 mask 0x2e
    """

  stdout = """
    0x0010: 7e -> 30
    0x0012: 2e -> 04
    0x0013: 2e -> 00
    0x0014: 2e -> 00
    balanced: every check passes with 4 bytes changed

    """

  with_files([("rom", "8 BALLS 8 BALLS ~...."), ("checks", checks)], () => {
    expect run_command("rom checks") == CommandResult { stdout }
  })
}
