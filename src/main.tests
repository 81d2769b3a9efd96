// These tests run the real main on a simulated machine.
import server/scenarios { CommandResult, read_file_bytes, run_command, write_file }
import ./sketch { sketch }

fn with_tool(scene: fn()) {
  scenarios.run(main, autostart: false, files: [("junk", "?")], scene)
}

fn write_image(path: Str, contents: image.Image) {
  write_file(path, image.encode(contents) else panic("the image is small"))
}

fn trouble(message: Str) -> CommandResult {
  CommandResult { exit_code: 2, stderr: "heapjudge: {message}\n" }
}

test "show lists an image, or says why it can't" with scenarios {
  with_tool(() => {
    write_image("heap", sketch(0x1000, "a - | a>b,b+8 pad:8 junk:8 !b= free:1"))
    listed = """
      heap of 57 bytes at 0x1000
      roots[0] = 0x1000
      roots[1] = null
      0x1000 object .0=0x1030 .1=0x1038(stray) data=61
      0x1020 padding, 8 bytes
      0x1030 object marked
      0x1038 free, 1 byte
      no owner: 8 bytes at 0x1028

      """
    expect run_command("show heap") == CommandResult { stdout: listed }
    expect run_command("show absent") == trouble(`"absent": no such file or folder`)
    expect run_command("show junk")
      == trouble("junk isn't a heap image: it doesn't begin with a HEAPIMG1 preamble")
  })
}

test "generate writes the heap that its options describe" with scenarios {
  with_tool(() => {
    expect run_command("generate out --shape ring --objects 5 --seed 9") == CommandResult {}
    expect read_file_bytes("out") == image.encode(generate.heap(:ring, 5, 9))
    expect run_command("generate out --objects 30000001").exit_code == 2
    expect run_command("generate absent/out").exit_code == 2
  })
}

test "generate starts the heap at --base, and moves references and decoys with it" with scenarios {
  with_tool(() => {
    expect run_command("generate ring --shape ring --objects 3 --base 0x8") == CommandResult {}
    expect run_command("show ring") == CommandResult {
      stdout: """
        heap of 152 bytes at 0x8
        roots[0] = null
        roots[1] = 0x8
        roots[2] = 0x8
        roots[3] = 0x8
        0x8 object .0=0x70 .1=0x8 .2=0x70 data=877c0822c1c298142f3831cdc6c3c97dc061
        0x40 object .0=0x40 .1=0x40 .2=0x40 data=42c3e120ce4a8a594a7736e0607089
        0x70 object .0=0x8 .1=0x70 .2=0x8 data=afa1e9a7177674fb59a9479483b6

        """,
    }

    expect run_command("generate decoys --shape decoys --objects 3 --base 0x7F00C0DE0000")
      == CommandResult {}
    expect run_command("check decoys decoys")
      == failure(
        "leftover garbage (held by data)",
        "Data that looks like an address was traced. Only the words that the header counts are references.",
        ["roots[0].data[8], which was at 0x7f00c0de0068"],
      )
  })
}

test "a wrong base writes nothing, and check and show take none" with scenarios {
  command = each(
    "generate out --base 0x1004",
    "generate out --base 0x0",
    "generate out --base 4096",
    "generate out --base",
    "check junk junk --base 0x8",
    "show junk --base 0x8",
  )

  with_tool(() => {
    refused = run_command(command)
    expect refused.exit_code == 2 and refused.stdout == "" and refused.stderr.contains("--base")
    expect read_file_bytes("out") is none
  })
}

test "generate refuses a base just if the heap wouldn't end below 2^64" with scenarios {
  with_tool(() => {
    ring = "generate out --shape ring --objects 3"
    expect run_command("{ring} --base 0xffffffffffffff68")
      == trouble("--base 0xffffffffffffff68 is too high: a heap of 152 bytes has to end below 2^64")
    expect read_file_bytes("out") is none

    expect run_command("{ring} --base 0xffffffffffffff60") == CommandResult {}
    expect run_command("show out").stdout.starts_with("heap of 152 bytes at 0xffffffffffffff60\n")
  })
}

test "check exits with 0 for a pass and 1 for a failure" with scenarios {
  with_tool(() => {
    write_image("before", sketch(0x1000, "a | dead a>b b"))
    write_image("after", sketch(0x2000, "a | b pad:8 a>b free:24"))
    expect run_command("check before after") == CommandResult {
      stdout: "PASS: 2 of 3 objects survived, leaving 40 bytes live, 24 free and 8 of padding\n",
    }

    expect run_command("check before after --order breadth-first").exit_code == 1
    expect run_command("check before before").exit_code == 1
    expect run_command("check before junk") == CommandResult {
      exit_code: 1,
      stdout: "FAIL: the returned file isn't a heap image: it doesn't begin with a HEAPIMG1 preamble\n",
    }
  })
}

test "check gives no verdict if the exercise is bad or a file can't be read" with scenarios {
  with_tool(() => {
    write_image("good", sketch(0x1000, "a | a"))
    write_image("stray", sketch(0x1000, "a+8 | a"))
    expect run_command("check good absent") == trouble(`"absent": no such file or folder`)
    expect run_command("check junk good")
      == trouble("junk isn't a heap image: it doesn't begin with a HEAPIMG1 preamble")
    expect run_command("check stray good")
      == trouble("stray can't start an exercise: a reference doesn't lead to an object")
  })
}

test "--all and --full-paths print what's otherwise left out" with scenarios {
  // A chain that turns at every step, and whose last five objects come back marked.
  links = List.filled_by(30, i => if i % 2 == 0 { "n{i}>n{i + 1}" } else { "n{i}>-,n{i + 1}" })
  with_tool(() => {
    write_image("before", sketch(8, "n0 | {links.join(" ")} n30"))
    write_image("after", sketch(8, "n0 | {links[..26].join(" ")} !{links[26..].join(" !")} !n30"))
    expect run_command("check before after").stdout.count("steps to") == 3
    expect run_command("check before after --all").stdout.count("steps to") == 5
    expect run_command("check before after --full-paths").stdout.count("- roots[0].0.1.0.1") == 3
  })
}

fn failure(title: Str, mistake: Str, findings: [Str]) -> CommandResult {
  heading = "FAIL: {title}\n\n{title} ({findings.size})\n  Likely mistake: {mistake}\n"
  CommandResult { exit_code: 1, stdout: heading + findings.map(each => "  - {each}\n").join("") }
}

fn misaligned(finding: Str) -> CommandResult {
  failure(
    "misaligned object",
    "A size wasn't rounded up to whole words. Every object has to start at a multiple of 8.",
    [finding],
  )
}

test "a collector that doesn't round sizes up is told that an object is misaligned" with scenarios {
  with_tool(() => {
    write_image("before", sketch(0x1000, "a | free:8 a=abc>hello hello"))
    write_image("after", sketch(0x2000, "a | free:8 a=abc>hello hello free:8", rounding: 1))
    expect run_command("check before after") == misaligned("roots[0].0 at 0x201b")
  })
}

fn size_changed(finding: Str) -> CommandResult {
  failure(
    "heap changed size",
    "Free space was cut off, or the heap was grown. Return as many bytes as there were.",
    [finding],
  )
}

const padded_exercise = "two one | pad:8 one dead=dead_data two"

test "--same-size fails a heap that shrank or grew, but not one that moved" with scenarios {
  with_tool(() => {
    write_image("before", sketch(0x1000, padded_exercise))
    write_image("same", sketch(0x2000, "two one | free:8 two one free:24"))
    write_image("smaller", sketch(0x2000, "two one | pad:8 two one"))
    write_image("larger", sketch(0x2000, "two one | two one free:33"))
    expect run_command("check before same --same-size --max-padding 0") == CommandResult {
      stdout: "PASS: 2 of 3 objects survived, leaving 32 bytes live, 32 free and 0 of padding\n",
    }

    expect run_command("check before smaller --same-size --max-padding 0 --order sliding")
      == size_changed("it had 64 bytes, and now has 40")
    expect run_command("check before larger --same-size")
      == size_changed("it had 64 bytes, and now has 65")
    expect run_command("check before smaller").exit_code == 0
    expect run_command("check before larger").exit_code == 0
  })
}

test "the size isn't judged unless the collection is correct" with scenarios {
  heap = "a - hello hello | free:8 a=abc>hello hello"
  with_tool(() => {
    write_image("before", sketch(0x1000, heap))
    write_image("after", sketch(0x2000, heap, rounding: 1))
    expect run_command("check before after --same-size") == misaligned("roots[2] at 0x201b")
  })
}

fn too_much_padding(findings: [Str]) -> CommandResult {
  failure(
    "too much padding",
    "Space that could be used again was declared as padding. Declare it free.",
    findings,
  )
}

test "--max-padding fails each longer stretch, before the order is judged" with scenarios {
  before = sketch(0x1000, padded_exercise)
  ranges: List<(u32, u32)> = [(32, 16), (0, 8), (40, 0), (24, 8)]
  padding = ranges.map(((start, size)) => image.Range { start, size })
  with_tool(() => {
    write_image("before", before)
    write_image("after", image.Image { ..before, padding })
    expect run_command("check before after --max-padding 23")
      == too_much_padding(["24 bytes at 0x1018"])
    expect run_command("check before after --max-padding 0 --order breadth-first")
      == too_much_padding(["8 bytes at 0x1000", "24 bytes at 0x1018"])
    for options in [
      "--max-padding 24 --same-size --order unmoved",
      "--max-padding 4294967295",
      "",
    ] {
      expect run_command("check before after {options}") == CommandResult {
        stdout: "PASS: 2 of 3 objects survived, leaving 32 bytes live, 0 free and 32 of padding\n",
      }
    }

    // Leaving garbage is incorrect, so the padding isn't judged.
    expect run_command("check before before --max-padding 0") == run_command("check before before")
  })
}

test "a limit on padding that isn't from 0 to 4294967295 is a wrong option" with scenarios {
  with_tool(() => {
    for limit in ["4294967296", "-1", "8.5", "many", ""] {
      refused = run_command("check junk junk --max-padding {limit}")
      expect refused.exit_code == 2 and refused.stdout == ""
      expect refused.stderr.contains("max-padding")
    }
  })
}

test "just three stretches or misaligned objects are listed, unless --all is given" with scenarios {
  with_tool(() => {
    write_image("before", sketch(8, "a b c d | a b c d"))
    write_image("padded", sketch(8, "a b c d | a pad:8 b pad:8 c pad:8 d pad:8"))
    write_image("packed", sketch(8, "a b c d | free:1 a b c d", rounding: 1))
    for after in ["padded", "packed"] {
      expect run_command("check before {after} --max-padding 7").stdout.count("  - ") == 3
      expect run_command("check before {after} --max-padding 7 --all").stdout.count("  - ") == 4
    }
  })
}
