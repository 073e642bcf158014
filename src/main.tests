// These tests run the real main on a simulated machine. This file has the four ways that a job can
// end, and the helpers that the files in scenes/ share. Each of those has the tests of one rule.
import server/scenarios { CommandResult, read_file, run_command, write_file }

// Plays the scene on a new machine. Each pair is the path of a file there, and its bytes.
pub fn with_files(files: [(Str, [u8])], scene: fn()) {
  scenarios.run(main, autostart: false, () => {
    for (path, bytes) in files { write_file(path, bytes) }
    scene()
  })
}

// Each pair is a file's name and its bytes.
pub fn write_set(folder: Str, files: [(Str, Str)]) {
  for (name, bytes) in files { write_file("{folder}/{name}", bytes) }
}

// These bytes add up to 0x1ca.
pub const small_rom = "ABCD0000"
pub const needs_one_more = "check boot sum8 over 0-7 equals 0xcb\nspare 6-7"

pub fn with_small_rom(scene: fn()) {
  with_files([("rom", small_rom), ("checks", needs_one_more)], scene)
}

pub const one_chip =
  "chip u6.bin at 0x8000\ncheck program sum8 over 0x8000-0x8001 at 0x8002\nspare 0x8002"

pub const one_chip_patch =
  "u6.bin:0x0002: 2e -> 63\nbalanced: every check passes with 1 byte changed\n"

pub fn with_two_chips(scene: fn()) {
  checks = """
    check program sum16 over 0x8000-0x8006 at 0x8007
    spare 0x8007-0x8008
    chip u6.bin at 0x8000
    chip u7.bin at 0x8004
    """

  with_files([("checks", checks)], () => {
    write_set("patched", [("u6.bin", "5 BA"), ("u7.bin", "LLS.."), ("notes.txt", "not a chip\n")])
    scene()
  })
}

pub fn refusal(message: Str) -> CommandResult {
  CommandResult { exit_code: 2, stderr: "rombalance: {message}\n" }
}

pub const kept = "kept: these spare bytes differ from --original:"

// A range as a description writes it, and the addresses that it has.
pub data Drawn { text: Text, addresses: List<Int> }

test "prints the patch, and writes the ROM only if it's asked to" with scenarios {
  with_small_rom(() => {
    patch = "0x0007: 30 -> 31\nbalanced: every check passes with 1 byte changed\n"
    expect run_command("rom checks") == CommandResult { stdout: patch }
    expect read_file("out") is none
    expect run_command("rom checks -o out") == CommandResult { stdout: patch }
    expect read_file("out") == "ABCD0001" and read_file("rom") == "ABCD0000"
  })
}

test "a ROM that already passes is left alone" with scenarios {
  checks = "check boot sum8 over 0-7 equals 0xca\nspare 0-7"
  with_files([("rom", small_rom), ("checks", checks)], () => {
    expect run_command("rom checks -o out")
      == CommandResult { stdout: "unchanged: every check already passes\n" }
    expect read_file("out") == "ABCD0000"
  })
}

test "an impossible job names its checks, and leaves the output as it was" with scenarios {
  checks = needs_one_more + "\ncheck wide sum16 over 0-7 equals 0x1ca"
  with_files([("rom", small_rom), ("checks", checks)], () => {
    write_file("out", "old")
    stdout = """
      unsatisfied: boot computes 0xca but expects 0xcb
      impossible: no setting of the spare bits passes boot and wide together

      """

    expect run_command("rom checks -o out") == CommandResult { exit_code: 1, stdout }
    expect read_file("out") == "old"
  })
}

test "a timeout has its own words and exit code, and writes nothing" with scenarios {
  with_small_rom(() => {
    stdout = """
      unsatisfied: boot computes 0xca but expects 0xcb
      timed out: a patch may still exist for boot, so try more spare bytes or a longer --time-limit

      """

    expect run_command("rom checks -o out --time-limit 0s")
      == CommandResult { exit_code: 3, stdout }
    expect read_file("out") is none
  })
}
