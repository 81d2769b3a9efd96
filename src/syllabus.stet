// Which heaps an exam has. The small ones come first, so that a mistake is first met, and shown, on
// a heap that's easy to debug.
import ./base { Base }
import ./generate { ObjectCount, Recipe, Shape }

pub type SeedCount = Int where 1 <= it <= 1000

const object_counts: List<ObjectCount> = [
  0, 1, 2, 3, 10, 100, 1000, 10_000, 100_000, 1_000_000, 10_000_000,
]

// Whether an exam with these options has this heap.
pub spec fn is_set(recipe: Recipe, max_objects: Int, seeds: Int, base: Base) -> Bool {
  recipe.objects is 0..=3 | 10 | 100 | 1000 | 10_000 | 100_000 | 1_000_000 | 10_000_000
    and recipe.objects <= max_objects
    and 1 <= recipe.seed <= seeds
    and recipe.base == base
}

pub fn recipes(max_objects: ObjectCount, seeds: SeedCount, base: Base) -> List<Recipe> {
  claim every recipe: Recipe {
    result.has(recipe) == is_set(recipe, max_objects, seeds, base)
  }

  var listed = List<Recipe>()
  for counted, objects in object_counts {
    invariant every recipe: Recipe {
      listed.has(recipe)
        == (is_set(recipe, max_objects, seeds, base)
          and object_counts[..counted].has(recipe.objects))
    }

    if objects <= max_objects { listed.append(recipes_of_size(objects, seeds, base)) }
  }

  listed
}

fn recipes_of_size(objects: ObjectCount, seeds: SeedCount, base: Base) -> List<Recipe> {
  claim every recipe: Recipe {
    result.has(recipe)
      == (recipe.objects == objects and recipe.base == base and 1 <= recipe.seed <= seeds)
  }

  var listed = List<Recipe>()
  for shaped, shape in Shape.all {
    invariant every recipe: Recipe {
      listed.has(recipe)
        == (recipe.objects == objects
          and recipe.base == base
          and 1 <= recipe.seed <= seeds
          and Int(recipe.shape) < shaped)
    }

    spec earlier = listed
    for seeded in 0..seeds {
      invariant every recipe: Recipe {
        listed.has(recipe)
          == (earlier.has(recipe)
            or (recipe.objects == objects
              and recipe.base == base
              and recipe.shape == shape
              and 1 <= recipe.seed <= seeded))
      }

      listed.push(Recipe { shape, objects, seed: u64(seeded + 1), base })
    }
  }

  listed
}
