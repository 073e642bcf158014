// The examples in README.md.
import server/scenarios { CommandResult, read_file_bytes, run_command, write_file }
import /src/main { kept, with_files }

test "the examples in README.md" with scenarios {
  checks = """
    check program sum16 over 0x00-0x2f at 0x30
    check parity  xor8  over 0x00-0x3f equals 0
    check whole   crc16 over 0x00-0x3f equals 0x1d0f poly 0x1021 init 0xffff
    spare 0x30-0x31   # the stored sum
    spare 0x38-0x3f   # padding
    """

  stdout = """
    0x0030: 20 -> 09
    0x0031: 20 -> cd
    0x0039: 20 -> 38
    0x003a: 20 -> fe
    0x003b: 20 -> 39
    balanced: every check passes with 5 bytes changed

    """

  second_patch = """
    0x0031: cd -> cf
    0x0039: 38 -> 60
    0x003a: fe -> 5b
    0x003b: 39 -> c4
    balanced: every check passes with 4 bytes changed

    """

  with_files([("rom", "COMET ALLEY: 5 BALLS PER GAME".pad_end(64)), ("checks", checks)], () => {
    expect run_command("rom checks -o out") == CommandResult { stdout }
    expect run_command("out checks").stdout == "unchanged: every check already passes\n"

    balanced = read_file_bytes("out") else panic("the ROM wasn't saved")
    write_file("second", balanced.replace("5 BALLS", "7 BALLS"))
    write_file("checks", checks + "\nkeep 0x3e-0x3f")
    expect run_command("second checks --original out") == CommandResult { stdout: second_patch }

    write_file("factory", "COMET ALLEY: 3 BALLS PER GAME".pad_end(64))
    refused = run_command("second checks --original factory")
    expect refused.exit_code == 1 and refused.stdout.ends_with("{kept} 0x0030-0x0031\n")
  })
}

test "the set in README.md" with scenarios {
  checks = """
    chip even.bin  at 0x8000 step 2
    chip odd.bin   at 0x8001 step 2
    chip sound.bin at 0xf000
    check program sum16 over 0x8000-0x803d 0xf000-0xf00f at 0x803e words
    check odd     sum8  over odd.bin:0x00-0x1d at odd.bin:0x1e
    spare 0x803e-0x803f odd.bin:0x1e
    """

  stdout = """
    even.bin:0x001f: 20 -> ae
    odd.bin:0x001e: 20 -> 15
    odd.bin:0x001f: 20 -> b2
    balanced: every check passes with 3 bytes changed
    burn: even.bin odd.bin

    """

  with_files([("checks", checks)], () => {
    for (folder, balls) in [("factory", 3), ("patched", 5)] {
      write_file("{folder}/even.bin", "CMTALY  AL".pad_end(32))
      write_file("{folder}/odd.bin", "OE LE:{balls}BLS".pad_end(32))
      write_file("{folder}/sound.bin", "CHIMES".pad_end(16))
    }

    expect run_command("patched checks --original factory -o balanced") == CommandResult { stdout }
  })
}
