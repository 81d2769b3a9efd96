import ./base { default_base }

expect recipes(100_000, 3, default_base).size == 270
expect recipes(30_000_000, 1000, default_base).size == 110_000

test "the counts are 0 to 3 and then the powers of ten, up to the limit" {
  limit = each(0, 1, 2, 3, 4, 9, 10, 99, 100, 999_999, 1_000_000, 30_000_000)
  var expected = List.filled_by(min(limit, 3) + 1, count => Int(count)), power = 10
  while power <= limit {
    expected.push(power)
    power *= 10
  }

  lists = recipes(limit, 1, default_base).filter(recipe => recipe.shape is :list)
  expect lists.map(recipe => Int(recipe.objects)) == expected
}

test "the seed changes fastest, then the shape in the README's order, and then the count" {
  shapes = "mixed list diamonds ring twins wide decoys tangle dead full".words().list()
  listed =
    recipes(3, 2, default_base).map(recipe => "{recipe.objects} {recipe.shape.name} {recipe.seed}")
  expect listed == List.filled_by(80, i => "{i / 20} {shapes[i / 2 % 10]} {i % 2 + 1}")
}
