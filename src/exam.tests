// These tests run the real main on a simulated machine, with collectors that are written here.
import exec
import file_details
import tasks
import server/scenarios { CommandResult, main_host, read_file_bytes, run_command, write_file }
import ./base { Base, default_base }
import ./collector { collect }
import ./image { Image }
import ./main as tool
import ./syllabus

// Plays the collector with this name. Each run saves the file that it was handed in seen/.
fn student(name: Str) -> u8 {
  [before_file, after_file] = Env.args() else panic("it gets two files")
  expect not io.exists("{after_file}")
  io.make_folders("seen")
  run = io.list_names("seen").size + 1
  io.copy_file("{before_file}", "seen/{run}")

  before = image.decode(io.read("{before_file}"))
  var after = collect(before, :scattered, u64(run))
  match name {
    "slow" => _ = tasks.sleep(1s)
    "lazy" => after = before
    "slip" => if "{run}" == (Env.get("SLIP") else "") { after.roots.push(0) }
    "cheat" => {
      after = image.decode(io.read("seen/1"))
      io.save("{before_file}", file_of(after))
    }
    "vandal" => {
      vandalize("{before_file}", "{after_file}", "{after_file.parent_folder()}", run)
      return 0
    }
    "moody" => match run {
      2 => return 0
      4 => after.base = 0
      5 => {
        io.make_folders("{after_file}")
        return 0
      }
      else => {}
    }
    else => {}
  }

  io.save("{after_file}", file_of(after))
  if name == "moody" and run == 7 { _ = tasks.sleep(1h) }
  if name == "moody" and run == 3 { 3 } else { 0 }
}

fn vandalize(before: Path, after: Path, folder: Path, run: Int) {
  io.rename(before, after)
  match run % 4 {
    0 => io.remove_tree(folder)
    1 => file_details.chmod(after, 0)
    2 => {
      io.rename(after, before)
      file_details.chmod(folder, 0)
    }
    else => {
      io.make_folders("{before}/a/b")
      io.rename(after, "{before}/a/b/c")
      file_details.chmod("{before}/a/b", 0o500)
      file_details.chmod(before, 0)
    }
  }
}

fn file_of(contents: Image) -> List<u8> { image.encode(contents) else panic("the image is small") }

fn names_in(folder: Path) -> List<Text> {
  main_host().run_function(() => io.list_names(folder) catch _ { panic("the folder is there") })
}

fn with_students(scene: fn()) {
  scenarios.run(
    tool.main,
    autostart: false,
    settings: ["TMPDIR=work"],
    files: [("work/other", "?")],
    other_programs: name => student(name) catch _ { panic("a student's own files work") },
    () => {
      scene()
      expect names_in("work") == ["other"]
    },
  )
}

fn passes(heaps: Int) -> CommandResult {
  CommandResult { stdout: "PASS: {heaps} of {heaps} heaps passed\n" }
}

test "each heap starts as generate's, and each later round gets what came back" with scenarios {
  with_students(() => {
    expect run_command("exam --max-objects 2 --seeds 2 --rounds 2 -- good") == passes(60)
    for index, recipe in syllabus.recipes(2, 2, default_base) {
      first = generate.heap(recipe.shape, recipe.objects, recipe.seed)
      run = 2 * index + 1
      expect read_file_bytes("seen/{run}") == file_of(first)
      expect read_file_bytes("seen/{run + 1}") == file_of(collect(first, :scattered, u64(run)))
    }

    expect read_file_bytes("seen/121") is none
  })
}

test "--base starts each heap there, and a later round still gets what came back" with scenarios {
  address: u64 = each(8, 0x8000_0000_0000_0000, 0xFFFF_FFFF_FFFF_0000)
  with_students(() => {
    options = "--max-objects 3 --seeds 1 --rounds 2 --base 0x{address.hex(16)}"
    expect run_command("exam {options} -- good") == passes(40)
    for index, recipe in syllabus.recipes(3, 1, default_base) {
      first = generate.heap(recipe.shape, recipe.objects, recipe.seed, Base { address })
      run = 2 * index + 1
      expect read_file_bytes("seen/{run}") == file_of(first)
      expect read_file_bytes("seen/{run + 1}") == file_of(collect(first, :scattered, u64(run)))
    }
  })
}

test "a heading's options make generate write the heap of its first round" with scenarios {
  (given, shown) = each(
    ("", ""),
    ("--base 0x0100000000", ""),
    ("--base 0x8", " --base 0x8"),
    ("--base 0x00007F00C0DE0000", " --base 0x7f00c0de0000"),
    ("--base 0xFFFFFFFF80000000", " --base 0xffffffff80000000"),
  )

  // The slip is in the second round of the 34th heap, which the first round moved to another base.
  with_students(() => {
    result = run_command("SLIP=68 exam --max-objects 1 --seeds 2 --rounds 2 {given} -- slip")
    options = "--shape decoys --objects 1 --seed 2{shown}"
    expect result.stdout.lines()[3] == "== roots changed: {options}, round 2"
    expect run_command("generate again {options}") == CommandResult {}
    expect read_file_bytes("again") == read_file_bytes("seen/67")
  })
}

test "an exam does nothing if its base is too high for even one of its heaps" with scenarios {
  sizes = syllabus.recipes(10, 2, default_base)
    .map(recipe => generate.heap(recipe.shape, recipe.objects, recipe.seed).bytes.size)

  largest = sizes.max() else panic("an exam has heaps")
  expect sizes.count(size => size == largest) == 1 and sizes.last() != largest
  highest = 0xFFFF_FFFF_FFFF_FFF8 - u64(largest)
  with_students(() => {
    small = "exam --max-objects 10 --seeds 2 --keep kept"
    names_before = names_in(".")
    too_high = image.hex(highest + 8)
    expect run_command("{small} --base {too_high} -- good") == CommandResult {
      exit_code: 2,
      stderr: "heapjudge: --base {too_high} is too high: a heap of {largest} bytes has to end below 2^64\n",
    }

    expect names_in(".") == names_before
    expect run_command("{small} --base {image.hex(highest)} -- good") == passes(100)
  })
}

test "one slip in any round fails the exam, and ends just that heap" with scenarios {
  slip = each(0..30)
  with_students(() => {
    result = run_command("SLIP={slip + 1} exam --max-objects 0 --seeds 1 --rounds 3 -- slip")
    shape = generate.Shape.all[slip / 3].name
    expect result.exit_code == 1
      and result.stdout.lines()[..4] == [
        "FAIL: 9 of 10 heaps passed",
        "  roots changed (1)",
        "",
        "== roots changed: --shape {shape} --objects 0 --seed 1, round {slip % 3 + 1}",
      ]

    runs = 27 + slip % 3 + 1
    expect read_file_bytes("seen/{runs}") is not none and read_file_bytes("seen/{runs + 1}") is none
  })
}

test "a collector that rewrites BEFORE is judged against what it was handed" with scenarios {
  with_students(() => {
    expect run_command("exam --max-objects 1 --seeds 1 --same-size -- cheat") == CommandResult {
      exit_code: 1,
      stdout: """
        FAIL: 10 of 20 heaps passed
          roots changed (9)
          heap changed size (1)

        == roots changed: --shape mixed --objects 1 --seed 1, round 1
        FAIL: there were 4 roots, but 1 came back
        Likely mistake: Null or repeated roots were dropped. Each root has to keep its place.

        == heap changed size: --shape dead --objects 1 --seed 1, round 1
        FAIL: heap changed size

        heap changed size (1)
          Likely mistake: Free space was cut off, or the heap was grown. Return as many bytes as there were.
          - it had 40 bytes, and now has 0

        """,
    }
  })
}

test "a good image doesn't excuse a crash or a timeout, and only a timeout ends it" with scenarios {
  with_students(() => {
    expect run_command("exam -- moody") == CommandResult {
      exit_code: 1,
      stdout: """
        FAIL: 2 of 270 heaps passed
          no image (3)
          crashed (1)
          timed out (1)
          not run (263)

        == no image: --shape mixed --objects 0 --seed 2, round 1
        FAIL: the collector wrote no image

        == crashed: --shape mixed --objects 0 --seed 3, round 1
        FAIL: the collector exited with code 3

        == timed out: --shape diamonds --objects 0 --seed 1, round 1
        FAIL: the collector took more than 10 s

        """,
    }
  })
}

test "a collector that locks or removes its files gets a verdict, and leaves none" with scenarios {
  with_students(() => {
    expect run_command("exam --max-objects 0 --keep kept -- vandal") == CommandResult {
      exit_code: 1,
      stdout: """
        FAIL: 0 of 30 heaps passed
          no image (30)

        == no image: --shape mixed --objects 0 --seed 1, round 1
        FAIL: the collector wrote no image

        """,
    }
  })
}

test "the requirements apply as they do in check" with scenarios {
  with_students(() => {
    small = "exam --max-objects 10 --seeds 1"
    expect run_command("{small} --order unmoved -- good").stdout.contains("\n== wrong order: ")
    expect run_command("{small} --max-padding 0 -- good").stdout.contains("\n== too much padding: ")
    expect run_command("{small} -- lazy").stdout.contains("\n== leftover garbage: ")
  })
}

test "each report is check's on the images that were kept, with the same options" with scenarios {
  (options, name) =
    each(("", "lazy"), ("--same-size", "cheat"), ("--max-padding 0 --order sliding", "good"))

  with_students(() => {
    result = run_command("exam --max-objects 100 --seeds 1 --keep a/b {options} -- {name}")
    sections = result.stdout.split_text("\n== ").list()
    expect sections.size > 1 and read_file_bytes("a/b/{sections.size}-before.img") is none
    for number in 1..sections.size {
      checked = run_command("check a/b/{number}-before.img a/b/{number}-after.img {options}")
      expect sections[number].cut('\n').1 == checked.stdout
    }
  })
}

test "--keep replaces old images, and has an after image just if a file came back" with scenarios {
  with_students(() => {
    for name in ["1-before", "1-after", "2-after", "4-after"] {
      write_file("kept/{name}.img", "old")
    }

    expect run_command("exam --keep kept -- moody").exit_code == 1
    for (number, run) in [(1, 2), (2, 3), (3, 7)] {
      expect read_file_bytes("kept/{number}-before.img") == read_file_bytes("seen/{run}")
    }

    returned = file_of(collect(generate.heap(:mixed, 0, 1), :scattered, 1))
    expect read_file_bytes("kept/1-after.img") is none
    expect read_file_bytes("kept/2-after.img") == returned
    expect read_file_bytes("kept/3-after.img") == returned
    expect read_file_bytes("kept/4-after.img") == "old".bytes
  })
}

test "two exams can run at once in one folder" with scenarios {
  with_students(() => {
    results =
      tasks.map([1, 2], seeds => run_command("exam --max-objects 1 --seeds {seeds} -- slow"))
    expect results == [passes(20), passes(40)]
  })
}

test "a full disk gives no verdict" with scenarios {
  with_students(() => {
    main_host().edit_disk(disk => { disk.free_bytes = 0 })
    refused = run_command("exam -- good")
    expect refused.exit_code == 2 and refused.stdout == ""
  })
}

test "a wrong option, a missing collector or nowhere to work gives no verdict" with scenarios {
  (command, culprit) = each(
    ("exam --max-objects 30000001 -- good", "--max-objects"),
    ("exam --max-objects -1 -- good", "--max-objects"),
    ("exam --seeds 0 -- good", "--seeds"),
    ("exam --seeds 1001 -- good", "--seeds"),
    ("exam --rounds 0 -- good", "--rounds"),
    ("exam --rounds 101 -- good", "--rounds"),
    ("exam --timeout 0 -- good", "--timeout"),
    ("exam --timeout 86401 -- good", "--timeout"),
    ("exam --base 0x0 -- good", "--base"),
    ("exam --base 0x1004 -- good", "--base"),
    ("exam --keep work/other -- lazy", "work/other"),
    ("exam --", "COLLECTOR"),
    ("exam -- ./no-such-collector", "no-such-collector"),
    ("TMPDIR=work/other exam -- good", "work/other"),
  )

  with_students(() => {
    Exec.register("./no-such-collector", exec.Script { runnable: false })
    refused = run_command(command)
    expect refused.exit_code == 2 and refused.stdout == "" and refused.stderr.contains(culprit)
  })
}
