import ./drum { example_set }

test "three clean examples are enough" {
  expect learn([example_set(" Ñañ ", :tone, 3)]).types.map(one => one.name) == [" Ñañ "]
}

test "every type that has too few is named" {
  sets = [example_set("gin", :bass, 2), example_set("pax", :slap, 3), example_set("tan", :stick, 0)]
  expect learn(sets) fails :too_few_examples(["gin", "tan"])
  expect learn([]) fails :no_types
}

test "a flawed example isn't counted" {
  var set = example_set("gin", :bass, 3)
  set.examples[1].flaw = each(examples.Flaw.all)
  expect learn([set]) fails :too_few_examples(["gin"])
}

test "a flawed example isn't learned from" {
  set = example_set("gin", :bass, 3)
  stray = examples.Example { ..example_set("tan", :stick, 1).examples[0], flaw: :unlike_others }
  with_stray = ExampleSet { ..set, examples: set.examples + [stray] }
  expect learn([with_stray]) == learn([set])
}
