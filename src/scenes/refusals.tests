// A wrong option or input is refused, and so is an --out that would cost an input.
import server/scenarios { CommandResult, read_file, run_command, write_file }
import /src/main {
  one_chip, one_chip_patch, refusal, with_files, with_small_rom, with_two_chips, write_set,
}

test "bad input is refused" with scenarios {
  with_small_rom(() => {
    write_file("short", "ABC")
    write_file("empty", "")
    expect run_command("none checks") == refusal(`"none": no such file or folder`)
    expect run_command("rom empty") == refusal("empty: it describes no checks")
    expect run_command("empty checks")
      == refusal("checks:1: 0-7 goes past the end of the ROM, which has 0 bytes")
    expect run_command("rom checks --original short")
      == refusal("the ROM's size is 8, but the original's is 3")
    expect run_command("rom").exit_code == 2
  })
}

test "an option with a value can't be given twice" with scenarios {
  (options, name) = each(
    ("--original first --original second -o out", "--original"),
    ("--original=first -o out --original first", "--original"),
    ("--out other -o out", "--out"),
    ("-o other -o out", "--out"),
    ("--time-limit 1s -o out --time-limit 2s", "--time-limit"),
  )

  checks = "check a sum8 over 0-3 equals 0\nspare 2-3"
  with_files([("rom", "12.X"), ("checks", checks), ("first", "11.."), ("second", "11.X")], () => {
    expect run_command("rom checks {options}") == refusal("{name} was given twice (see --help)")
    expect read_file("out") is none and read_file("other") is none
    expect run_command("rom checks -o out --replace --replace").exit_code == 0
  })
}

test "a mistake's line number counts blank lines" with scenarios {
  with_files(
    [("rom", "12."), ("checks", "check program sum8 over 0-1 at 2\n\nspare 2-3\n")],
    () => {
      expect run_command("rom checks")
        == refusal("checks:3: 2-3 goes past the end of the ROM, which has 3 bytes")
    },
  )
}

test "an address on no chip is refused, with its line" with scenarios {
  checks = """
    chip u6.bin at 0x8000
    chip u7.bin at 0x8004 step 2
    check program sum8 over 0x8000-0x800a equals 0x0
    spare 0x8000
    """

  with_files([("checks", checks)], () => {
    write_set("patched", [("u6.bin", "ABCD"), ("u7.bin", "EFGH")])
    expect run_command("patched checks")
      == refusal("checks:3: 0x8000-0x800a has 0x8005, which lies on no chip")
  })
}

test "a set's bad files are refused" with scenarios {
  with_two_chips(() => {
    write_set("lacking", [("u6.bin", "5 BA")])
    write_set("blank", [("u6.bin", "5 BA"), ("u7.bin", "")])
    write_set("shifted", [("u6.bin", "5 BAL"), ("u7.bin", "LS..")])
    missing = refusal(`"lacking/u7.bin": no such file or folder`)
    no_folder = refusal("patched/u6.bin isn't a folder, but the description has chip lines")
    expect run_command("lacking checks") == missing
    expect run_command("blank checks") == refusal("u7.bin is empty")
    expect run_command("shifted checks") == refusal("checks:4: u7.bin shares 0x8004 with u6.bin")
    expect run_command("patched/u6.bin checks") == no_folder
    expect run_command("patched checks --original patched/u6.bin") == no_folder
    expect run_command("patched checks --original lacking") == missing
    expect run_command("patched checks --original blank")
      == refusal("u7.bin's size is 5, but the original's is 0")
    expect run_command("patched checks --original shifted")
      == refusal("u6.bin's size is 4, but the original's is 5")
  })
}

test "the output can't be an input" with scenarios {
  with_small_rom(() => {
    write_file("unpatched", "ABCD000?")
    expect run_command("rom checks --original unpatched -o {each("./rom", "checks", "unpatched")}")
      == refusal("--out is one of the inputs")
  })
}

test "the ROM can't be balanced in place" with scenarios {
  with_files([("rom", "12."), ("checks", "check program sum8 over 0-1 at 2\nspare 2\n")], () => {
    expect run_command("rom checks -o ./rom") == refusal("--out is one of the inputs")
    expect read_file("rom") == "12."
  })
}

test "a set's --out can't exist already" with scenarios {
  with_files([("checks", one_chip)], () => {
    write_set("patched", [("u6.bin", "02a.")])
    write_file("balanced/u6.bin", "01a.")
    out = each("balanced", "patched", "patched/u6.bin", "checks")
    expect run_command("patched checks -o {out}") == refusal("--out already exists")
    expect read_file("balanced/u6.bin") == "01a." and read_file("patched/u6.bin") == "02a."
  })
}

test "an input that's left from an earlier save of --out is refused" with scenarios {
  removal = "saving to --out would remove one of the inputs"
  left = ".partial-tree-of-out/.partial-tree-1"
  with_files([("checks", one_chip)], () => {
    write_set("patched", [("u6.bin", "12.")])
    write_file("{left}/u6.bin", "11.")
    expect run_command("{left} checks -o out") == refusal(removal)
    expect read_file("out/u6.bin") is none

    write_file("out/u6.bin", "01a")
    expect run_command("patched checks --original {left} -o out {each("--replace", "")}")
      == refusal(removal)
    expect read_file("{left}/u6.bin") == "11." and read_file("out/u6.bin") == "01a"

    expect run_command("patched checks --original {left} -o rescued")
      == CommandResult { stdout: "{one_chip_patch}burn: u6.bin\n" }
  })
}
