// The answer that each kind of job gets, down to the patch that's chosen.
import server/scenarios { CommandResult, run_command }
import /src/main { with_files }

const two_lost_digits = "check boot crc16 over 0-8 equals 0x29b1 poly 0x1021 init 0xffff\nspare 4-5"

test "a CRC is mended by bytes in the middle of its range" with scenarios {
  stdout = "0x0004: 2e -> 35\n0x0005: 2e -> 36\nbalanced: every check passes with 2 bytes changed\n"
  with_files([("rom", "1234..789"), ("checks", two_lost_digits)], () => {
    expect run_command("rom checks") == CommandResult { stdout }
  })
}

test "a CRC times out too, if it's given no time" with scenarios {
  stdout = """
    unsatisfied: boot computes 0x5f70 but expects 0x29b1
    timed out: a patch may still exist for boot, so try more spare bytes or a longer --time-limit

    """

  with_files([("rom", "1234..789"), ("checks", two_lost_digits)], () => {
    expect run_command("rom checks --time-limit 0s") == CommandResult { exit_code: 3, stdout }
  })
}

test "a stored CRC covers the new value of a stored sum that's listed after it" with scenarios {
  checks = """
    check whole crc32 over 0-8 at 9 little poly 0x04c11db7 init 0xffffffff xorout 0xffffffff reflected
    check program sum8 over 0-7 at 8 negated
    spare 8-12
    """

  stdout = """
    0x0008: 2e -> 1d
    0x0009: 2e -> a3
    0x000a: 2e -> c4
    0x000b: 2e -> f0
    0x000c: 2e -> b8
    balanced: every check passes with 5 bytes changed

    """

  with_files([("rom", "5 BALLS ....."), ("checks", checks)], () => {
    expect run_command("rom checks") == CommandResult { stdout }
  })
}

test "a byte that's listed twice is read twice, and two masks of a byte add up" with scenarios {
  checks = "check bank sum8 over 0-4 1 equals 0x21 init 7 inverted # twice\r"
    + "spare 4 mask 0x0f # low\rspare 4 mask 0xf0\r"
  stdout = "0x0004: 2e -> 51\nbalanced: every check passes with 1 byte changed\n"
  with_files([("rom", "TILT."), ("checks", checks)], () => {
    expect run_command("rom checks") == CommandResult { stdout }
  })
}

test "three sums that only conflict together are named together" with scenarios {
  checks = """
    check low sum8 over 0-1 equals 1
    check high sum8 over 2-3 equals 2
    check both sum8 over 0-3 equals 5
    spare 1 3
    """

  stdout = """
    unsatisfied: low computes 0x6f but expects 0x01
    unsatisfied: high computes 0x70 but expects 0x02
    unsatisfied: both computes 0xdf but expects 0x05
    impossible: no setting of the spare bits passes low, high and both together

    """

  with_files([("rom", "A.B."), ("checks", checks)], () => {
    expect run_command("rom checks") == CommandResult { exit_code: 1, stdout }
  })
}

test "two banks under a sum of words are mended by a byte each" with scenarios {
  bank = concat(["5 BALLS ", "3 BALLS ".repeat(1021), List.filled(16, u8(0xff))])
  checks = """
    check lo  sum8 over 0-0x1fff equals 0x2e
    check hi  sum8 over 0x2000-0x3fff equals 0x2e
    check all sum16 words over 0-0x3fff equals 0x14bc
    spare 0x1ff0-0x1fff 0x3ff0-0x3fff
    """

  stdout = "0x1ff0: ff -> fd\n0x3ff0: ff -> fd\nbalanced: every check passes with 2 bytes changed\n"
  with_files([("rom", bank + bank), ("checks", checks)], () => {
    expect run_command("rom checks") == CommandResult { stdout }
  })
}

test "two banks with masks are mended by a byte each" with scenarios {
  checks = """
    check lo sum8 over 0x0-0x9 equals 0xdd
    check hi sum8 over 0xa-0x13 equals 0xdd
    check all sum16 over 0x0-0x13 equals 0x2696 words
    spare 8-9 mask 0xf
    spare 18-18 mask 0xf
    """

  stdout = "0x0008: 7e -> 7c\n0x0012: 7e -> 7c\nbalanced: every check passes with 2 bytes changed\n"
  with_files([("rom", "5 BALLS ~~5 BALLS ~~"), ("checks", checks)], () => {
    expect run_command("rom checks") == CommandResult { stdout }
  })
}

test "one sum that's stored in its own range takes a few bytes" with scenarios {
  rom = concat(["8 BALLS ".repeat(7680), List.filled(4096, u8(0xff))])
  checks = "check a sum32 over 0-0xffff at 0xfffc little\nspare 0xfffc-0xffff 0xf000-0xf0ff"
  with_files([("rom", rom), ("checks", checks)], () => {
    expect run_command("rom checks").stdout.lines().last()
      == "balanced: every check passes with 4 bytes changed"
  })
}

test "a sum that's stored in its own range keeps to its masks" with scenarios {
  checks = """
    check a sum32 over 0x0-0x14 at 0x11 little
    spare 16-16
    spare 18-18 mask 0x2f
    spare 19-20 mask 0x2e
    """

  stdout = """
    0x0010: 7e -> 30
    0x0012: 2e -> 04
    0x0013: 2e -> 00
    0x0014: 2e -> 00
    balanced: every check passes with 4 bytes changed

    """

  with_files([("rom", "8 BALLS 8 BALLS ~...."), ("checks", checks)], () => {
    expect run_command("rom checks") == CommandResult { stdout }
  })
}
