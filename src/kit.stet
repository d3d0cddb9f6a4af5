// The stroke types that have been learned. Labeling needs a Kit, and only `learn` can make one.
import ./examples { ExampleSet }
import ./shape { Shape }

pub const min_clean_examples = 3

pub type StrokeType {
  pub readonly name: Text,
  pub readonly shape: Shape,
  pub readonly example_count: Int,
}
  claim @example_count >= 3

pub type Kit { pub readonly types: List<StrokeType> }
  claim not @types.is_empty()

pub type Refusal = no_types | too_few_examples(names: List<Text>)

spec fn has_enough(set: ExampleSet) -> Bool {
  set.examples.count(example => example.flaw is none) >= 3
}

pub fn learn(sets: [ExampleSet]) -> Kit {
  // A stroke that she saved twice isn't counted as two.
  proved require every set in sets { examples.has_no_copies(set.examples) }

  // It's refused exactly when there's no type, or a type has too few clean examples.
  claim succeeds == (sets.size > 0 and every set in sets { has_enough(set) })

  // Every type is learned, under exactly the name that she gave it.
  claim if succeeds {
    result.types.size == sets.size
      and every i in 0..sets.size { result.types[i].name == sets[i].name }
  }

  if sets.is_empty() { fail Refusal.no_types }
  lacking = sets.filter(set => set.clean_count() < min_clean_examples)
  if not lacking.is_empty() { fail Refusal.too_few_examples(lacking.map(set => set.name)) }

  types = sets.map(set => StrokeType {
    name: set.name,
    shape: shape.learn(examples.clean_shapes(set.examples)),
    example_count: set.clean_count(),
  })

  Kit { types }
}
