# heapjudge

Judges a student's garbage collector. It generates an awkward heap, reads the heap that the collector returns, pairs the survivors wherever they moved, and accounts for every byte. If something's wrong, it names the likely mistake and gives a shortest path to it.

## Try it

Build it with `stet build -o heapjudge`. test/cheney.c is a copying collector that can be told to make a mistake.

    $ cc -o cheney test/cheney.c
    $ ./heapjudge generate before.img
    $ ./cheney before.img after.img
    $ ./heapjudge check before.img after.img --order breadth-first
    PASS: 67 of 100 objects survived, leaving 2,536 bytes live, 1,688 free and 0 of padding

    $ ./cheney before.img after.img copy-leaves-again
    $ ./heapjudge check before.img after.img
    FAIL: split sharing

    split sharing (1)
      Likely mistake: A shared object was copied again. Leave a forwarding address in the original, and look for one before copying.
      - roots[6].1.0.1 holds 0x2000007f8, a second copy, but the object roots[7].6 is now at 0x2000003d0

## Commands

`generate OUT` writes an exercise. It takes `--objects N` (100 by default, and at most 30 million, so that it fits the format), `--seed N` and `--shape`. A third of the objects are garbage, except in the last two shapes.

| Shape | What's awkward |
|-|-|
| `mixed` (the default) | the next seven, linked to each other |
| `list` | one long chain, which overflows a recursive collector's stack |
| `diamonds` | every object is shared |
| `ring` | cycles in both directions, and objects that refer to themselves |
| `twins` | objects with equal contents, many of them only a header |
| `wide` | up to 65,535 references in one object |
| `decoys` | data that looks like addresses and headers |
| `tangle` | random references |
| `dead` | nothing is live |
| `full` | everything is live, and no byte is free |

`check BEFORE AFTER` exits with 0 for a pass and 1 for a failure, which includes an AFTER that isn't an image. It exits with 2 if there's no verdict, because of a wrong option, a file that can't be read or an unsound BEFORE.
- `--order` requires the survivors to be `unmoved`, in their old address order (`sliding`), in `breadth-first` order, or in `depth-first` preorder. Roots and fields are taken from first to last.
- `--all` lists every finding, and not just three of each kind.
- `--full-paths` never leaves out the start of a path.

`show IMAGE` lists an image's roots, objects and ranges.

## Reading a path

| Path | Meaning |
|-|-|
| `roots[2].1.0` | root 2, then field 1, then field 0, in the heap from before |
| `roots[2].0{500}` | field 0, five hundred times |
| `<90 steps to 0x1f8>.1.0` | the path turns more than 24 times, so it's given from the object that was at 0x1f8 |
| `0x2040.1` | garbage, from the head of its dead structure at 0x2040 in the returned heap |
| `roots[0].data[8]` | garbage whose old address is at byte 8 of a live object's data |

## The image format

Numbers are little-endian.

| Size | Contents |
|-|-|
| 8 bytes | `HEAPIMG1` |
| u64 | the address of the heap's first byte, which is a nonzero multiple of 8 |
| 4 × u32 | the heap's size in bytes, and the numbers of roots, free ranges and padding ranges |
| u64 each | the roots |
| 2 × u32 each | the free ranges and then the padding ranges, each as an offset in the heap and a size |
| the rest | the heap's bytes |

An object starts at a multiple of 8. It has an 8-byte header, a u64 for each reference, and then its data, padded to a multiple of 8. The header is the byte 0xB1, a mark byte, a u16 count of references and a u32 count of data bytes. The collector may use the mark, but has to leave it 0. A root or a reference is 0 for null, or the address of a header.

The returned heap may have any base and size, and has to have the same roots in the same order. Ranges may be in any order, and of any size and alignment. The judge ignores what's in them, and in the padding after an object's data.

## What's proved, and what's tested

These are proved of the objects and ranges that were read from the two images:
- No object ever has two partners.
- If a collection passes, every object in the returned heap has a partner. Each pair has the same data, the survivor is unmarked, and its references and the roots are null where they were null, and otherwise lead to the partners of their old targets.
- If a collection passes, each byte of the returned heap is in exactly one object, free range or padding range. No heap with that property is said to have a gap or an overlap.

It's also proved that no file can crash the code that splits it into roots, ranges and heap bytes.

The rest is only tested:
- Finding the objects in the heap's bytes, that every correct collection passes, and that garbage is never paired. Verdicts are compared with a slow, plain judge's, on correct and randomly damaged collections.
- The orders, the generator, that paths are shortest, and that every failure has a finding. Past the file's reader, indexes and sums that aren't proved safe are checked at run time.
- The diagnoses. They're informed guesses, made after the verdict. Among objects with equal contents, one mistake can be named as another.
- The time, on large heaps and on images built to cause repeated work, though not on ones built to collide in a hash table. A heap of 3 million objects (140 MB) took 1.2 s to pass and up to 4 s to diagnose. One of 30 million took 14 s and up to 38 s, in 5 to 8 GB.
