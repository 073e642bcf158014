// The output appears whole or not at all.
import server/scenarios {
  CommandResult, check_all_or_nothing, check_concurrent, run_command, write_file,
}
import /src/main { needs_one_more, with_small_rom, with_two_chips, write_set }

test "a ROM that can't be saved isn't reported as balanced" with scenarios {
  with_small_rom(() => {
    result = run_command("rom checks -o nowhere/out")
    expect result.exit_code == 4 and result.stdout == ""
  })
}

test "a set that can't be saved isn't reported as balanced" with scenarios {
  with_two_chips(() => {
    stderr = "rombalance: \"nowhere/out\": no such file or folder\n"
    expect run_command("patched checks -o nowhere/out") == CommandResult { exit_code: 4, stderr }
  })
}

test "whatever fails, the output is the old file or the whole new one" with scenarios {
  with_small_rom(() => {
    write_file("out", "old")
    check_all_or_nothing("rom checks -o out")
  })
}

test "whatever fails, a set's folder is whole or isn't there" with scenarios {
  with_two_chips(() => check_all_or_nothing("patched checks -o out"))
}

test "two runs with the same output act as if one ran after the other" with scenarios {
  with_small_rom(() => {
    write_file("keeping", needs_one_more + "\nkeep 7")
    check_concurrent("rom checks -o out", "rom keeping -o out")
  })
}

test "of two runs that make the same folder, just one succeeds" with scenarios {
  with_two_chips(() => {
    write_set("other", [("u6.bin", "7 BA"), ("u7.bin", "LLS..")])

    // A run that finds this out after its search has failed to write, and wasn't refused.
    busy: List<Text> = [`"out": it already exists`, `"out": it's busy`]
    check_concurrent("patched checks -o out", "other checks -o out", busy: busy)
  })
}
