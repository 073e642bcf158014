// These tests run the real main on a simulated machine.
import server/scenarios {
  CommandResult, check_all_or_nothing, check_concurrent, read_file, run_command, write_file,
}

// The bytes of "ABCD0000" add up to 0x1ca.
fn with_checks(checks: Str, scene: fn()) {
  scenarios.run(main, autostart: false, () => {
    write_file("rom", "ABCD0000")
    write_file("checks", checks)
    scene()
  })
}

const needs_one_more = "check boot sum8 over 0-7 equals 0xcb\nspare 6-7"

fn refusal(message: Str) -> CommandResult {
  CommandResult { exit_code: 2, stderr: "rombalance: {message}\n" }
}

test "prints the patch, and writes the ROM only if it's asked to" with scenarios {
  with_checks(needs_one_more, () => {
    patch = "0x0007: 30 -> 31\nbalanced: every check passes with 1 byte changed\n"
    expect run_command("rom checks") == CommandResult { stdout: patch }
    expect read_file("out") is none
    expect run_command("rom checks -o out") == CommandResult { stdout: patch }
    expect read_file("out") == "ABCD0001" and read_file("rom") == "ABCD0000"
  })
}

test "the example in README.md" with scenarios {
  checks = """
    check program sum16 over 0x00-0x2f at 0x30
    check parity  xor8  over 0x00-0x3f equals 0
    check whole   crc16 over 0x00-0x3f equals 0x1d0f poly 0x1021 init 0xffff
    spare 0x30-0x31   # the stored sum
    spare 0x38-0x3f   # padding
    """

  stdout = """
    0x0030: 20 -> 09
    0x0031: 20 -> cd
    0x0039: 20 -> 38
    0x003a: 20 -> fe
    0x003b: 20 -> 39
    balanced: every check passes with 5 bytes changed

    """

  with_checks(checks, () => {
    write_file("rom", "COMET ALLEY: 5 BALLS PER GAME".pad_end(64))
    expect run_command("rom checks -o out") == CommandResult { stdout }
    expect run_command("out checks").stdout == "unchanged: every check already passes\n"
  })
}

test "a ROM that already passes is left alone" with scenarios {
  with_checks("check boot sum8 over 0-7 equals 0xca\nspare 0-7", () => {
    expect run_command("rom checks -o out")
      == CommandResult { stdout: "unchanged: every check already passes\n" }
    expect read_file("out") == "ABCD0000"
  })
}

test "a patch in spare space is kept" with scenarios {
  with_checks(needs_one_more, () => {
    write_file("unpatched", "ABCD000?")
    write_file("keeping", needs_one_more + "\nkeep 7")
    arguments = each("rom checks --original unpatched", "rom keeping")
    expect run_command("{arguments} -o out").exit_code == 0
    expect read_file("out") == "ABCD0010"
  })
}

test "a keep line and the original both count, when they're given together" with scenarios {
  with_checks(needs_one_more + "\nspare 5\nkeep 7", () => {
    write_file("unpatched", "ABCD00?0")
    expect run_command("rom checks --original unpatched -o out").exit_code == 0
    expect read_file("out") == "ABCD0100"
  })
}

test "a comment ends with its line, even if that's at a bare carriage return" with scenarios {
  with_checks(needs_one_more + " # padding\rkeep 7", () => {
    expect run_command("rom checks -o out").exit_code == 0
    expect read_file("out") == "ABCD0010"

    write_file("two", "check a sum8 over 0 equals 0x41 # passes\rcheck b sum8 over 1 equals 0\r")
    expect run_command("rom two").exit_code == 1
  })
}

test "an impossible job names its checks, and leaves the output as it was" with scenarios {
  with_checks(needs_one_more + "\ncheck wide sum16 over 0-7 equals 0x1ca", () => {
    write_file("out", "old")
    stdout = """
      unsatisfied: boot computes 0xca but expects 0xcb
      impossible: no setting of the spare bits passes boot and wide together

      """

    expect run_command("rom checks -o out") == CommandResult { exit_code: 1, stdout }
    expect read_file("out") == "old"
  })
}

test "a timeout has its own words and exit code, and writes nothing" with scenarios {
  with_checks(needs_one_more, () => {
    stdout = """
      unsatisfied: boot computes 0xca but expects 0xcb
      timed out: a patch may still exist for boot, so try more spare bytes or a longer --time-limit

      """

    expect run_command("rom checks -o out --time-limit 0s")
      == CommandResult { exit_code: 3, stdout }
    expect read_file("out") is none
  })
}

test "the output can't be an input" with scenarios {
  with_checks(needs_one_more, () => {
    write_file("unpatched", "ABCD000?")
    expect run_command("rom checks --original unpatched -o {each("./rom", "checks", "unpatched")}")
      == refusal("--out is one of the inputs")
  })
}

test "bad input is refused" with scenarios {
  with_checks(needs_one_more, () => {
    write_file("short", "ABC")
    write_file("empty", "")
    expect run_command("none checks") == refusal(`"none": no such file or folder`)
    expect run_command("rom empty") == refusal("empty: it describes no checks")
    expect run_command("empty checks")
      == refusal("checks:1: 0-7 goes past the end of the ROM, which has 0 bytes")
    expect run_command("rom checks --original short")
      == refusal("the ROM's size is 8, but the original's is 3")
    expect run_command("rom").exit_code == 2
  })
}

test "a ROM that can't be saved isn't reported as balanced" with scenarios {
  with_checks(needs_one_more, () => {
    result = run_command("rom checks -o nowhere/out")
    expect result.exit_code == 4 and result.stdout == ""
  })
}

test "whatever fails, the output is the old file or the whole new one" with scenarios {
  with_checks(needs_one_more, () => {
    write_file("out", "old")
    check_all_or_nothing("rom checks -o out")
  })
}

test "two runs with the same output act as if one ran after the other" with scenarios {
  with_checks(needs_one_more, () => {
    write_file("keeping", needs_one_more + "\nkeep 7")
    check_concurrent("rom checks -o out", "rom keeping -o out")
  })
}
