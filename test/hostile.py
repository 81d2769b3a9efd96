#!/usr/bin/env python3
"""Gives the judge images that would take quadratic time if it repeated its work."""
from images import BASE, expect, header, image, words

MANY = 300_000

# Every root leads to one huge object, which differs only in its last byte.
size = 1 << 25
huge = header(0, size) + bytes(size)
roots = [BASE] * MANY
expect("FAIL: changed data", image(roots, huge), image(roots, huge[:-1] + b"x"))

# Every root but the first leads to a second copy of it.
copies = [BASE] + [BASE + len(huge)] * (MANY - 1)
expect("FAIL: split sharing", image(roots, huge), image(copies, huge + huge))

# The same again, where the two huge objects differ but have one fingerprint, as a search found.
one, other = (huge[:-8] + words(last) for last in [0xCF52F98D42924BA2, 0x8CF00F22F66E3B8F])
expect("FAIL: changed data", image(roots, one), image(roots, other))

# If they didn't collide, this would be a wrong reference.
expect("FAIL: split sharing", image(roots, one + other), image(copies, one + other))

# Many small objects with one fingerprint trade places.
one, other = (header(0, 8) + words(data) for data in [0xE56A509D12EFDB12, 0x0F03FC45F02A8500])
each = [BASE + 16 * i for i in range(MANY)]
mixture = (one + other) * (MANY // 2)
expect("FAIL: changed data", image(each, mixture), image(each[::-1], mixture))
expect("FAIL: wrong reference", image(each, mixture), image([0] * MANY, mixture))
expect("FAIL: leftover garbage", image([], mixture), image([], mixture))

# Every word looks like the header of a huge object, and a root points at each of the first many.
headers = header(0, size) * (size // 8 + 1)
inside = [BASE + 8 * i for i in range(MANY)]
expect("FAIL: wrong reference", image(roots, headers), image(inside, headers))

# The whole heap is freed over and over.
expect("FAIL: bytes declared twice", image([], b""), image([], bytes(size), [(0, size)] * MANY))

# One stretch of padding is declared a byte at a time, from its end.
crumbs = image([], bytes(MANY), padding=[(at, 1) for at in reversed(range(MANY))])
expect("PASS: .*", crumbs, crumbs, ["--max-padding", str(MANY)])
expect("FAIL: too much padding", crumbs, crumbs, ["--max-padding", str(MANY - 1)])

# A range hides the header of each object in a chain, so each is only found from the one before it.
chain = b"".join(header(1, 0) + words(BASE + 16 * (i + 1) % (16 * MANY)) for i in range(MANY))
hiding = [(16 * i, 1) for i in range(MANY)]
expect("FAIL: live bytes given away", image([BASE], chain), image([BASE], chain, hiding))

# Every root leads to one huge object that a range hides, and whose last byte has changed.
changed = image(roots, huge[:-1] + b"x", [(0, 1)])
expect(r"FAIL: lost object \(freed while live\), bytes with no owner", image(roots, huge), changed)

# Every root leads to one huge misaligned object, and then each to a small one of its own.
expect("FAIL: misaligned object", image(roots, huge), image([BASE + 1] * MANY, b"?" + huge))
skewed = image([root + 1 for root in each], b"?" + mixture)
expect("FAIL: misaligned object", image(each, mixture), skewed)


# There's a finding at every object of a chain that turns at every step.
def zigzag(mark):
    nodes = []
    for i in range(MANY):
        following = BASE + 24 * (i + 1) if i + 1 < MANY else 0
        nodes.append(header(2, 0, mark) + (words(following, 0) if i % 2 else words(0, following)))
    return image([BASE], b"".join(nodes))


expect("FAIL: mark left set", zigzag(0), zigzag(1))
