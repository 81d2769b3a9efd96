// Which heaps an exam has. The small ones come first, so that a mistake is first met, and shown, on
// a heap that's easy to debug.
import ./generate { ObjectCount, Recipe, Shape }

pub type SeedCount = Int where 1 <= it <= 1000

const object_counts: List<ObjectCount> = [
  0, 1, 2, 3, 10, 100, 1000, 10_000, 100_000, 1_000_000, 10_000_000,
]

pub fn recipes(max_objects: ObjectCount, seeds: SeedCount) -> List<Recipe> {
  var listed = List<Recipe>()
  for objects in object_counts {
    if objects > max_objects { continue }
    for shape in Shape.all {
      for seed in 1..=seeds { listed.push(Recipe { shape, objects, seed: u64(seed) }) }
    }
  }

  listed
}
