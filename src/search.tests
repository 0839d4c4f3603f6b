// The letters of each layer that's found, from the inside out.
fn layers_of(shape: Shape, word: Str, seed: Int) -> Text? {
  var rng = random.new(seed)
  found = try find(shape, word.bytes, edit rng)
  found.layers().map(layer => layer.text()).join(" ")
}

test "each device is found in the stock" (seed: Int) {
  expect layers_of(:join(:cue, :cue), "CARPET", seed) == "CAR PET CARPET"
  expect layers_of(:wrap(:cue, :cue), "PIRATE", seed) == "PIE RAT PIRATE"
  expect layers_of(:reverse(:cue), "REWARD", seed) == "DRAWER REWARD"
  expect layers_of(:behead(:cue), "RANGE", seed) is some("ORANGE RANGE" | "GRANGE RANGE")
  expect layers_of(:curtail(:cue), "PLANE", seed) == "PLANET PLANE"
  expect layers_of(:anagram, "OCEAN", seed) == "CANOE OCEAN"
  expect layers_of(:wrap(:cue, :reverse(:cue)), "START", seed) == "ST RAT TAR START"
}

test "nothing is found for letters that the stock can't make" {
  shapes: List<Shape> = [:cue, :anagram, :behead(:cue), :join(:cue, :cue), :wrap(:cue, :cue)]
  expect layers_of(each(shapes), each("", "Q", "QUIZ"), 1) is none
}

test "seeds choose among all the ways" {
  var ways = Set<Text>()
  for seed in 0..40 {
    ways.add(layers_of(:join(:cue, :cue), "ISLAND", seed) else "none")
  }

  for seed in 0..40 {
    ways.add(layers_of(:behead(:cue), "RANGE", seed) else "none")
  }

  expect ways.keys().sorted() == ["GRANGE RANGE", "IS LAND ISLAND", "ORANGE RANGE"]
}
