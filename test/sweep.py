"""sweep.py MISTAKE BEFORE AFTER: a mark-sweep collector. MISTAKE may be none."""
import struct, sys
mistake, before, after = sys.argv[1:]
raw = open(before, "rb").read()
base, size, nr, nf, np = struct.unpack_from("<QIIII", raw, 8)
roots = list(struct.unpack_from(f"<{nr}Q", raw, 32))
ranges = [struct.unpack_from("<II", raw, 32 + 8 * (nr + i)) for i in range(nf + np)]
heap, free, skip = bytearray(raw[len(raw) - size:]), ranges[:nf], dict(ranges)
live, todo = set(), roots[:]
if mistake == "skip-last-root": todo.pop()
if mistake == "stop-at-null": todo = todo[:todo.index(0)]
while todo:
    a = todo.pop()
    if a and a not in live:
        live.add(a)
        n, = struct.unpack_from("<B" if mistake == "8-bit-count" else "<H", heap, a - base + 2)
        todo += struct.unpack_from(f"<{n}Q", heap, a - base + 8)
at = 0
while at < size:
    if at in skip: at += skip[at]; continue
    n, d = struct.unpack_from("<HI", heap, at + 2)
    length = 8 + 8 * n + (d + 7) // 8 * 8
    if mistake == "miss-last-object" and at + length == size: break
    if base + at not in live: free.append((at, length))
    at += length
if mistake == "fixed-base":  # It moves the whole heap, and assumes where it was.
    move = lambda r: r and r + 0x100000000
    for a in live:
        for i in range(struct.unpack_from("<H", heap, a - base + 2)[0]):
            o = a - base + 8 + 8 * i
            struct.pack_into("<Q", heap, o, move(struct.unpack_from("<Q", heap, o)[0]))
    base, roots = 0x200000000, [move(r) for r in roots]
with open(after, "wb") as out:
    out.write(raw[:8] + struct.pack(f"<QIIII{nr}Q", base, size, nr, len(free), np, *roots))
    out.write(b"".join(struct.pack("<II", *r) for r in free + ranges[nf:]) + heap)
