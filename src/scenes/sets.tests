// A set of chips is balanced as one job, by either form of address.
import server/scenarios { CommandResult, read_file, read_file_bytes, run_command }
import /src/main { with_files, with_two_chips, write_set }

test "a check may cross chips, and --out gets every chip and nothing else" with scenarios {
  stdout = """
    u7.bin:0x0003: 2e -> 01
    u7.bin:0x0004: 2e -> c3
    balanced: every check passes with 2 bytes changed

    """

  with_two_chips(() => {
    expect run_command("patched checks -o {each("out", "out/")}") == CommandResult { stdout }
    expect read_file("out/u6.bin") == "5 BA" and read_file("out/notes.txt") is none
    expect read_file_bytes("out/u7.bin") == concat(["LLS", [0x01, 0xc3]])
    expect read_file("patched/u7.bin") == "LLS.."

    expect run_command("out checks -o again").stdout == "unchanged: every check already passes\n"
    expect read_file_bytes("again/u7.bin") == read_file_bytes("out/u7.bin")
  })
}

test "words and a stored value may be split between even and odd chips" with scenarios {
  checks = """
    chip odd.bin at 0x100001 step 2
    chip even.bin at 0x100000 step 2
    check program sum16 over 0x100000-0x100005 at 0x100006 words
    spare 0x100006-0x100007
    """

  stdout = """
    odd.bin:0x0003: 2e -> 2c
    even.bin:0x0003: 2e -> ca
    balanced: every check passes with 2 bytes changed

    """

  with_files([("checks", checks)], () => {
    write_set("patched", [("odd.bin", "bdf."), ("even.bin", "ACE.")])
    expect run_command("patched checks") == CommandResult { stdout }
  })
}

test "a stored value may be split between four chips, which keep their lines' order"
    with scenarios {
  checks = """
    chip u2.bin at 0x402 step 4
    chip u0.bin at 0x400 step 4
    chip u3.bin at 0x403 step 4
    chip u1.bin at 0x401 step 4
    check all xor32 over 0x400-0x407 at 0x408 little
    spare 0x408-0x40b
    """

  stdout = """
    u2.bin:0x0002: 2e -> 18
    u0.bin:0x0002: 2e -> 07
    u3.bin:0x0002: 2e -> 1e
    u1.bin:0x0002: 2e -> 19
    balanced: every check passes with 4 bytes changed

    """

  with_files([("checks", checks)], () => {
    write_set("patched", [("u0.bin", "EB."), ("u1.bin", "XA.")])
    write_set("patched", [("u2.bin", "TL."), ("u3.bin", "RL.")])
    expect run_command("patched checks") == CommandResult { stdout }
  })
}

test "a byte is the same by its address and by its chip's name" with scenarios {
  checks = """
    chip 720-30.lo at 0x4000 step 2
    chip 720-31.hi at 0x4001 step 2
    check pair xor8 over 0x4000-0x400b equals 0x0
    check low sum16 over 720-30.lo:0x0-0x3 at 720-30.lo:0x4 little
    spare {each("0x4008-0x400b", "720-30.lo:4-5 720-31.hi:4-5")}
    keep {each("720-31.hi:0x5", "0x400b")}
    """

  stdout = """
    720-30.lo:0x0004: 2e -> 0a
    720-30.lo:0x0005: 2e -> 01
    720-31.hi:0x0004: 2e -> 2d
    balanced: every check passes with 3 bytes changed

    """

  with_files([("checks", checks)], () => {
    write_set("patched", [("720-30.lo", "ABCD.."), ("720-31.hi", "wxyz..")])
    expect run_command("patched checks") == CommandResult { stdout }
  })
}
