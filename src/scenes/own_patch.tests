// The restorer's own patch is kept exactly.
import server/scenarios { read_file, run_command, write_file }
import /src/main { needs_one_more, small_rom, with_files, with_small_rom }

test "a patch in spare space is kept" with scenarios {
  with_small_rom(() => {
    write_file("unpatched", "ABCD000?")
    write_file("keeping", needs_one_more + "\nkeep 7")
    arguments = each("rom checks --original unpatched", "rom keeping")
    expect run_command("{arguments} -o out").exit_code == 0
    expect read_file("out") == "ABCD0010"
  })
}

test "a keep line and the original both count, when they're given together" with scenarios {
  checks = needs_one_more + "\nspare 5\nkeep 7"
  with_files([("rom", small_rom), ("checks", checks)], () => {
    write_file("unpatched", "ABCD00?0")
    expect run_command("rom checks --original unpatched -o out").exit_code == 0
    expect read_file("out") == "ABCD0100"
  })
}

test "a comment ends with its line, even if that's at a bare carriage return" with scenarios {
  checks = needs_one_more + " # padding\rkeep 7"
  with_files([("rom", small_rom), ("checks", checks)], () => {
    expect run_command("rom checks -o out").exit_code == 0
    expect read_file("out") == "ABCD0010"

    write_file("two", "check a sum8 over 0 equals 0x41 # passes\rcheck b sum8 over 1 equals 0\r")
    expect run_command("rom two").exit_code == 1
  })
}
