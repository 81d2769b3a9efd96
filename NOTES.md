# Notes

## Open questions
- Is it right to refuse a `--base` that's too high for its heap? The ticket allows any nonzero multiple of 8, but an image's heap has to end below 2^64, so such a heap would break rule 7. Just those bases are refused, as a wrong option. An exam is refused before it runs anything if any one of its heaps wouldn't fit.

## Rules that must always hold
1. A collection passes if, and only if, it's correct and meets every requirement that was asked for: the same size, a limit on padding, an order. With none, any addresses, size and padding will do.
2. A collection that changes what the roots lead to, in data or in references, fails.
3. Objects are paired one to one, so duplicating or merging them always fails.
4. A heap passes only if each of its bytes is live, free or declared padding, exactly once.
5. A failure always says what's wrong, and each path that it gives is a shortest one.
6. No image, however damaged, crashes the judge or takes it much more than linear time.
7. Every generated heap is a valid exercise, and the same options give the same heap.
8. A collector whose only mistake is to put objects at unaligned addresses is told so, and is never told that it lost one.
9. How padding is cut into ranges, or the order in which they're listed, never changes a verdict.
10. An exam passes only if, in every round of every heap, the collector exited with 0 in time and wrote an image that `check` passes against the heap handed out.
11. A collector that crashes, hangs, prints endlessly or damages its two files still gets a verdict. The exception is an AFTER that's as long as its counts say, and too large for memory: it gets none, since a returned image's size has no limit.
12. Choosing a base changes nothing in a heap but its addresses.
13. The options in a report's heading make `generate` write exactly the heap that its first round was given.

## Other rules
- An exercise has to be sound throughout: every byte has one owner, nothing is marked, and even garbage has no stray references.
- A range of size 0 declares nothing. One that runs past the heap's end makes the file malformed, so nothing else is diagnosed.
- If the number of roots changed, nothing else is diagnosed, not even a misaligned object.
- A misaligned object is reported once, at the nearest reference that shows it, nearest first. Only its header has to be inside the heap.
- Requirements are only judged once the collection is otherwise correct. Just the first that's broken is reported: the size, then the padding, then the order.
- A limit on padding applies to each stretch of touching ranges, and not to the total. Stretches that are too long are reported in address order.
- No order forbids gaps between the survivors.
- The head of a dead structure may be any object on a cycle that no other garbage leads to.
- A reference that still holds its old address is stale if its object survived, and a lost object if it didn't.
- Changed data counts as forwarded only if its first changed word now leads to the copy of the object that it led to before.
- If some twins are missing, those that a broken reference should lead to are taken to be the lost ones.
- A lost object is reported once, at the nearest broken reference. Other broken references are each reported.
- A live object that ranges cover completely has been freed. If they cover only part of it, even its header, they give live bytes away.
- Leaked bytes that spell a whole object are reported as garbage or a spare copy. Any others have no owner.
- Objects that only a broken reference leads to or has cut off aren't reported as garbage.
- The digits of a `--base` may be in either case, but its `0x` has to be in lower case. Leading zeros count toward the 16.
- In an exam, a symbolic link isn't an ordinary file, wherever it leads. An AFTER that can't be read isn't kept.
- When a collector ends, whatever is left of its process group is killed before AFTER is read. That isn't a mistake.
- A collector that's paused, as by reading the terminal, times out.
- A collector that can't be started gives no verdict, even in the middle of an exam. A script needs a `#!` line.
- The `--` may be left out. Everything after the collector's name is its own, either way.
- `--keep` creates its folder before the first heap, even if the exam then passes, and leaves files with other names alone.
- An exam that's interrupted kills the collector, removes its working files and gives no verdict.
