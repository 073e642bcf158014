// --replace swaps the last set for the new one, and only if that passes.
import codec
import server/scenarios {
  CommandResult, check_all_or_nothing, check_concurrent, main_host, read_file, run_command,
  write_file,
}
import /src/main { one_chip, one_chip_patch, refusal, with_files, with_two_chips, write_set }

// Each file at any depth below `folder`, as its path and its bytes in hex.
fn files_below(folder: Str) -> List<Text> {
  main_host().edit_disk(disk => {
    disk.files
      .filter_map((path, bytes) => { "{try path.strip_prefix("{folder}/")} {codec.hex(bytes)}" })
      .sorted()
  })
}

const old_set: List<(Text, Text)> = [
  ("u6.bin", "5 BA"),
  ("u7.bin", "LLS??"),
  ("u9.bin", "01a"),
  ("logs/first.txt", "5 balls\n"),
]

// The set in `patched` needs a patch, and `balanced` is left from an earlier run.
fn with_old_set(scene: fn()) {
  with_two_chips(() => {
    write_file("patched/u6.bin", "7 BA")
    for (name, bytes) in old_set { write_file("balanced/{name}", bytes) }
    scene()
  })
}

const new_set: List<Text> = ["u6.bin 37204241", "u7.bin 4c4c5301c5"]

test "--replace leaves the new set in the folder, and nothing else" with scenarios {
  stdout = """
    u7.bin:0x0003: 2e -> 01
    u7.bin:0x0004: 2e -> c5
    balanced: every check passes with 2 bytes changed

    """

  with_old_set(() => {
    out = each("balanced", "new", "patched/below")
    for _ in 0..2 {
      expect run_command("patched checks -o {out}{each("", "/")} --replace")
        == CommandResult { stdout }
      expect files_below(out) == new_set
    }

    expect run_command("{out} checks --original patched")
      == CommandResult { stdout: "unchanged: every check already passes\nburn: u7.bin\n" }
    write_file("stale", "chip u9.bin at 0x0\ncheck old sum8 over 0x0-0x1 at 0x2\n")
    expect run_command("{out} stale") == refusal("\"{out}/u9.bin\": no such file or folder")
  })
}

test "a set that already passes replaces the old one too" with scenarios {
  with_old_set(() => {
    write_file("patched/u7.bin", concat(["LLS", [0x01, 0xc5]]))
    expect run_command("patched checks -o balanced --replace")
      == CommandResult { stdout: "unchanged: every check already passes\n" }
    expect files_below("balanced") == new_set
  })
}

test "a set's --out may end in a dot" with scenarios {
  with_files([("checks", one_chip)], () => {
    write_set("patched", [("u6.bin", "12.")])
    write_file("out/u6.bin", "01.")
    expect run_command("patched checks -o out/. --replace")
      == CommandResult { stdout: one_chip_patch }
    expect run_command("out checks --original patched")
      == CommandResult { stdout: "unchanged: every check already passes\nburn: u6.bin\n" }
  })
}

test "a run that finds no patch leaves the old set as it was" with scenarios {
  checks = """
    chip u6.bin at 0x8000
    check program sum8 over 0x8000-0x8001 at 0x8002
    spare 0x8002 mask 0x0f
    """

  stdout = """
    unsatisfied: program computes 0x63 but expects 0x2e
    impossible: no setting of the spare bits passes program

    """

  with_files([("checks", checks)], () => {
    write_set("patched", [("u6.bin", "12.")])
    write_set("balanced", [("u6.bin", "01a"), ("logs/first.txt", "ok")])
    write_file("slow", "chip u6.bin at 0\ncheck program sum8 over 0-2 equals 0\nspare 1-2")
    expect run_command("patched checks --replace -o balanced")
      == CommandResult { exit_code: 1, stdout }
    expect run_command("patched slow --replace -o balanced --time-limit 0s").exit_code == 3
    expect files_below("balanced") == ["logs/first.txt 6f6b", "u6.bin 303161"]
    expect run_command("balanced checks").stdout == "unchanged: every check already passes\n"
  })
}

test "--replace needs --out, and for a set that can't be a file" with scenarios {
  with_two_chips(() => {
    write_file("balanced", "not a set\n")
    expect run_command("patched checks -o {each("balanced", "balanced/", "checks")} --replace")
      == refusal("--out isn't a folder")
    expect read_file("balanced") == "not a set\n"
    expect run_command("{each("patched", "patched/u6.bin")} checks --replace")
      == refusal("--replace needs --out (see --help)")
    expect run_command("--help").stdout.contains("--replace")
  })
}

test "--replace changes nothing for one ROM" with scenarios {
  checks = "check program sum8 over 0x0-0x1 at 0x2\nspare 0x2\n"
  with_files([("rom", "12."), ("checks", checks), ("out", "01a")], () => {
    stdout = "0x0002: 2e -> 63\nbalanced: every check passes with 1 byte changed\n"
    expect run_command("rom checks -o out --replace") == CommandResult { stdout }
    expect read_file("out") == "12c"

    write_file("folder/kept", "ok")
    out = each("rom", "folder")
    expect run_command("rom checks -o {out} --replace") == run_command("rom checks -o {out}")
    expect read_file("rom") == "12." and read_file("folder/kept") == "ok"
  })
}

test "--replace never removes an input" with scenarios {
  (inputs, verb) = each(
    ("balanced checks", "is"),
    ("patched checks --original ./balanced/", "is"),
    ("balanced/work/patched checks", "holds"),
    ("patched checks --original balanced/work/patched", "holds"),
    ("patched balanced/checks", "holds"),
  )

  with_old_set(() => {
    write_set("balanced/work/patched", [("u6.bin", "7 BA"), ("u7.bin", "LLS..")])
    write_file("balanced/checks", read_file("checks") else panic("there's no description"))
    before = files_below("balanced")
    expect run_command("{inputs} -o balanced --replace")
      == refusal("--out {verb} one of the inputs")
    expect files_below("balanced") == before
  })
}

test "whatever fails, the folder has the old set or the whole new one" with scenarios {
  set_time_limit(120s)
  with_old_set(() => check_all_or_nothing("patched checks -o balanced --replace"))
}

test "if the new set can't be written, the exit code is 4 and the old set stays" with scenarios {
  with_old_set(() => {
    before = files_below("balanced")
    room = each(0..9)  // The chips have 9 bytes.
    main_host().edit_disk(disk => { disk.free_bytes = room })
    result = run_command("patched checks -o balanced --replace")
    expect result.exit_code == 4 and result.stdout == "" and files_below("balanced") == before
  })
}

// The sync that follows the swap is the one failure that comes too late to leave the old set where
// it was. It's then kept beside the new one.
test "whichever change the disk fails, only exit code 0 costs the old set" with scenarios {
  with_old_set(() => {
    var outcomes = List<Text>()
    before = files_below("balanced")
    for passing in 0..30 {
      out = "out{passing}"
      for (name, bytes) in old_set { write_file("{out}/{name}", bytes) }
      main_host().edit_disk(disk => { disk.failing_changes = [passing] })
      result = run_command("patched checks -o {out} --replace")
      main_host().edit_disk(disk => disk.failing_changes.clear())

      is_replaced = files_below(out) == new_set
      outcomes.push("{result.exit_code} {if is_replaced { "new" } else { "old" }}")
      if not is_replaced {
        expect files_below(out) == before
      } else if result.exit_code != 0 {
        beside = files_below(".partial-tree-of-{out}")
        expect before.all(file => beside.any(moved => moved.ends_with(file)))
      }
    }

    expect outcomes.count(outcome => outcome == "4 new") == 1
    outcomes.dedup()
    expect outcomes == ["4 old", "4 new", "0 new"]
  })
}

test "two runs that replace the same folder act as if one ran after the other" with scenarios {
  with_old_set(() => {
    write_set("other", [("u6.bin", "9 BA"), ("u7.bin", "LLS..")])
    options = "checks --replace -o {each("balanced", "new")}"
    busy: List<Text> = ["it's busy"]
    check_concurrent("patched {options}", "other {options}", busy: busy)
  })
}
