# heapjudge

Judges a student's garbage collector. It generates an awkward heap, reads the heap that the collector returns, pairs the survivors wherever they moved, and accounts for every byte. If something's wrong, it names the likely mistake and gives a shortest path to it.

## Try it

Build it with `stet build -o heapjudge`. test/cheney.c is a copying collector that can be told to make a mistake.

    $ cc -o cheney test/cheney.c
    $ ./heapjudge generate before.img
    $ ./cheney before.img after.img
    $ ./heapjudge check before.img after.img --order breadth-first
    PASS: 67 of 100 objects survived, leaving 2,536 bytes live, 1,688 free and 0 of padding

    $ ./cheney before.img after.img copy-leaves-again
    $ ./heapjudge check before.img after.img
    FAIL: split sharing

    split sharing (1)
      Likely mistake: A shared object was copied again. Leave a forwarding address in the original, and look for one before copying.
      - roots[6].1.0.1 holds 0x2000007f8, a second copy, but the object roots[7].6 is now at 0x2000003d0

One heap is a weak test, so an exam runs a collector on many. `cp` will do as one that frees nothing.

    $ ./heapjudge exam --rounds 2 --order breadth-first -- ./cheney
    PASS: 270 of 270 heaps passed

    $ ./heapjudge exam --max-objects 2 -- cp
    FAIL: 84 of 90 heaps passed
      leftover garbage (6)

    == leftover garbage: --shape dead --objects 1 --seed 1, round 1
    FAIL: leftover garbage

    leftover garbage (1)
      Likely mistake: These were copied or kept without being reached from a root. Check that the sweep covers the whole heap, and that only roots start the trace.
      - 0x100000000, which no root leads to

## Commands

`generate OUT` writes an exercise. It takes `--objects N` (100 by default, and at most 30 million, so that it fits the format), `--seed N`, `--shape` and `--base ADDRESS`. A third of the objects are garbage, except in the last two shapes.

| Shape | What's awkward |
|-|-|
| `mixed` (the default) | the next seven, linked to each other |
| `list` | one long chain, which overflows a recursive collector's stack |
| `diamonds` | every object is shared |
| `ring` | cycles in both directions, and objects that refer to themselves |
| `twins` | objects with equal contents, many of them only a header |
| `wide` | up to 65,535 references in one object |
| `decoys` | data that looks like addresses and headers |
| `tangle` | random references |
| `dead` | nothing is live |
| `full` | everything is live, and no byte is free |

`--base ADDRESS` is where the heap's first byte goes, and is 0x100000000 by default. Another base catches a collector that has that address written into it. ADDRESS is `0x` and 1 to 16 hex digits, in upper or lower case, and has to be a nonzero multiple of 8. Roots, references and decoys that hold an address move with their objects, and nothing else in the heap changes. A heap has to end below 2^64, so a base that's too high for it is a wrong option too. For a wrong option, `generate` exits with 2 and writes nothing.

`check BEFORE AFTER` exits with 0 for a pass and 1 for a failure, which includes an AFTER that isn't an image. It exits with 2 if there's no verdict, because of a wrong option, a file that can't be read, an unsound BEFORE or a report that can't be written. Any other code, as for a closed pipe or a heap that's too large for memory, isn't a verdict either.
- `--same-size` fails a returned heap that's smaller or larger than the one from before. Its base may differ.
- `--max-padding N` fails each stretch of declared padding that's longer than N bytes, where N is from 0 to 4294967295. Padding ranges that touch are one stretch. Padding that the exercise already had counts, but the bytes that round up an object's data don't. `--max-padding 8` lets a collector keep a generated heap's own padding.
- `--order` requires the survivors to be `unmoved`, in their old address order (`sliding`), in `breadth-first` order, or in `depth-first` preorder. Roots and fields are taken from first to last.
- `--all` lists every finding, and not just three of each kind.
- `--full-paths` never leaves out the start of a path.

The size, the padding and the order are only judged once the collection is otherwise correct, and just the first of them that's wrong is reported.

An object is misaligned if a root or a survivor's field that should lead to it holds an address that isn't a multiple of 8, and its header is there, with any mark. If any object is misaligned, nothing else is diagnosed, and misaligned objects behind it may not be listed.

`show IMAGE` lists an image's roots, objects and ranges.

## Exams

`exam [options] -- COLLECTOR [ARG...]` runs `COLLECTOR ARG... BEFORE AFTER` on one generated heap after another, and judges each result as `check` would, against the heap that it handed out. It takes all five of `check`'s options, and these:

| Option | Range | Default | Meaning |
|-|-|-|-|
| `--max-objects N` | 0 to 30,000,000 | 100,000 | The heaps have 0, 1, 2, 3, 10, 100 and further powers of ten objects, up to N. |
| `--seeds N` | 1 to 1,000 | 3 | For each count, from the smallest up, each shape above is tried with the seeds 1 to N. |
| `--base ADDRESS` | as for `generate` | 0x100000000 | Each heap is generated at ADDRESS. If that's too high for any one of them, nothing is run. To find out, an exam in the top 4 GiB first generates all of its heaps. |
| `--rounds N` | 1 to 100 | 1 | An image that passes is the next round's BEFORE, and a heap has to pass N rounds. |
| `--timeout N` | 1 to 86,400 | 10 | A round may take N seconds. |
| `--keep DIR` | | | Saves the images for each report, as `1-before.img`, `1-after.img`, `2-before.img` and so on, in place of any files with those names. If no ordinary file came back, there's no after image. |

**The collector runs with your own rights, and isn't sandboxed.** It can read, change or send anything that you can, so run other people's collectors in a container or a spare account. It's started without a shell, in your folder and environment. Its input is empty, and what it prints is discarded. Its two files are in a temporary folder, under `$TMPDIR` or /tmp.

A heap that fails counts under the first of these mistakes that fits:
- `timed out`. The collector and its process group are killed, and the remaining heaps are `not run`.
- `crashed`, if it didn't exit with 0.
- `no image`, if AFTER isn't an ordinary, readable file, or is malformed.
- `roots changed`, if their number did.
- The first fault that `check` names.

Each mistake is reported once, on its first heap, with the options that make `generate` write that heap. They include `--base` unless it's the default. The exit code is 0 if every heap passed, and 1 if not. It's 2, with no verdict, for a wrong option, a collector that can't be started or a file that can't be written.

## Reading a path

| Path | Meaning |
|-|-|
| `roots[2].1.0` | root 2, then field 1, then field 0, in the heap from before |
| `roots[2].0{500}` | field 0, five hundred times |
| `<90 steps to 0x1f8>.1.0` | the path turns 24 times or more, so it's given from the object that was at 0x1f8 |
| `0x2040.1` | garbage, from the head of its dead structure at 0x2040 in the returned heap |
| `roots[0].data[8]` | garbage whose old address is at byte 8 of a live object's data |

## The image format

Numbers are little-endian.

| Size | Contents |
|-|-|
| 8 bytes | `HEAPIMG1` |
| u64 | the address of the heap's first byte, which is a nonzero multiple of 8 |
| 4 × u32 | the heap's size in bytes, and the numbers of roots, free ranges and padding ranges |
| u64 each | the roots |
| 2 × u32 each | the free ranges and then the padding ranges, each as an offset in the heap and a size |
| the rest | the heap's bytes |

An object starts at a multiple of 8. It has an 8-byte header, a u64 for each reference, and then its data, padded to a multiple of 8. The header is the byte 0xB1, a mark byte, a u16 count of references and a u32 count of data bytes. The collector may use the mark, but has to leave it 0. A root or a reference is 0 for null, or the address of a header.

The returned heap may have any base, and any size unless `--same-size` is given. It has to have the same roots in the same order. Ranges may be in any order, and of any size and alignment. The judge ignores what's in them, and in the padding after an object's data.

## What's proved, and what's tested

**Proved of the verdict.** A collection passes if, and only if, its objects can be paired one to one with the live objects from before, so that all of these hold:
- Each pair has the same data, and the survivor is unmarked.
- The roots and the survivors' references are null where they were null, and otherwise lead to the partners of their old targets.
- Each byte of the returned heap is in exactly one survivor, free range or padding range. So no garbage is left, outside what's declared free or padding.
- With `--same-size`, the two heaps have the same size.
- With `--max-padding N`, no more than N bytes in a row are declared as padding.
- With `--order`, the survivors' addresses are in that order.

A collection that fails for its size, padding or order does break that rule, and meets all of those above it. Cutting the same padding into other ranges, or listing them in another order, never changes whether it passes. If `check` comes to a verdict, it's on what it read from the two files, with a sound exercise and the requirements that it was given. Its code is then 0 for a pass and 1 otherwise, unless the report can't be written.

**Proved of reading an image.**
- A file in the format above is decoded exactly, if its ranges end inside its heap and its heap ends below address 2^64. Any other is refused.
- The objects, data, roots and references that are judged are the ones in the file's bytes. If any choice of objects gives each byte one owner, those are the objects that are found.
- An image is accepted as an exercise if, and only if, each byte has one owner, nothing is marked, and each root and reference is null or an object's address.

**Proved of an exam.** If it exits with 0, then for each count, shape and seed that its options ask for, it played the number of rounds asked for, starting from the generator's heap at the base that was asked for, and going on from each one that came back. In each of them:
- That round's heap was saved as BEFORE, in the format above, and the collector was then run, and exited with 0.
- A file that was read in that round holds an image that passes against that heap, with the requirements that were given.

**Proved of the generator.** A heap starts at the base that it's given. That it ends below 2^64 is checked on every call.

Decoding a file, finding its objects, checking the exercise and reaching the verdict are also proved to end, and not to crash, unless memory runs out. The proofs go by the definitions in src/layout.stet, src/liveness.stet and src/traversal.stet, and by `image.holds` and `judge.is_solution`. They stop at the verdict, and say nothing about what's printed.

**Only tested.** Here, indexes and sums that aren't proved safe are checked at run time.
- That those definitions say what's meant. Verdicts are compared with a slow, plain judge's, on correct and damaged collections of generated heaps and of small random graphs.
- Getting a file into memory, which stops at the size that its preamble gives.
- The rest of an exam: the collector's command line, the time limit, that the file that's read is AFTER, that a correct collector passes, the order of the heaps, which mistake is counted, `--keep` and cleaning up.
- That a collector that crashes, hangs, prints endlessly or damages its files gets a verdict. As with `check`, there's none for an image that's as long as its counts say, and too large for memory.
- That a base changes nothing in a heap but its addresses, that only a base that's too high is refused for lack of room, and that an exam then runs nothing.
- That the options in a report's heading make `generate` write the heap of its first round.
- The command line, the rest of the generator, `show`, and the words and numbers in a report, including which stretches of padding it lists.
- That every failure has a finding, that paths are shortest, and that a diagnosis doesn't crash.
- That a collector whose only mistake is to misalign objects is told so, and nothing else.
- The diagnoses. They're informed guesses, made after the verdict. One mistake can be named as another in these cases:
  - A bad reference lands on a twin of its object, or changed data becomes that of another changed object. This mostly happens to collectors that compact in place.
  - A collector makes several mistakes, and one hides the objects that would show another.
  - Two different objects have one fingerprint, a 64-bit SipHash, though it takes billions of tries to find such a pair.
- The time, on large heaps, and on images built to cause repeated work or to share a fingerprint. A heap of 3 million objects (140 MB) took 1.1 s to pass and up to 4 s to diagnose. One of 30 million took 13 s and up to 38 s, in 5 to 8 GB. test/cheney.c's exam took 2.3 s by default, and 90 s and 2 GB with one seed and heaps of up to 10 million objects.

`stet test --scripts` needs Python 3. Without a C compiler, it skips only the run of test/cheney.c. slow/largest.sh tries 30 million objects, and is run by hand.
