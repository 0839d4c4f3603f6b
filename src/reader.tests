fn count(text: Str, answer: Str) -> Int { count_readings(text, answer.bytes) }

test count {
  "Floor covering vehicle favorite", "CARPET"       => 1
  "Favorite after vehicle floor covering", "CARPET" => 1
  "Begin rodent turned inside street", "START"      => 1
  "Buccaneer tart holding rodent", "PIRATE"         => 1
  "Mixed canoe sea", "OCEAN"                        => 1
  "Aircraft endless Mars perhaps", "PLANE"          => 1
  "Headless vapor side", "TEAM"                     => 1
}

test "wordplay that misses the answer has no reading" {
  expect count("Floor covering favorite vehicle", "CARPET") == 0
  expect count("Begin rodent inside street", "START") == 0
  expect count("Buccaneer tart inside rodent", "PIRATE") == 0
  expect count("Rodent turned inside street", "START") == 0
  expect count("", "START") == 0
}

// Each reading's pieces, from the inside out, with the words that they explain.
fn pieces_read(text: Str, answer: Str) -> List<Text> {
  readings(text, answer.bytes).map(reading => {
    reading.wordplay.layers().map(layer => "{layer.text()}: {layer.wording()}").join(", ")
  })
}

test "a reading says which words make which piece" {
  expect pieces_read("Vagrant male within role turned", "TRAMP").sorted() == [
    "PART: role, M: male, PMART: male within role, TRAMP: male within role turned",
    "PART: role, TRAP: role turned, M: male, TRAMP: male within role turned",
  ]

  expect pieces_read("Sea mixed can oe", "OCEAN") == ["CANOE: can oe, OCEAN: mixed can oe"]
}

test "a signal that works on either of two spans has two readings" {
  // S + (TAP around M), or (S + TAP) around M.
  expect count("Postage south faucet swallowing male", "STAMP") == 2

  // M in (PART reversed), or (M in PART) reversed.
  expect count("Vagrant male within role turned", "TRAMP") == 2
}

fn answers_to(text: Str, size: Size) -> Text {
  answers(text, size).map(letters => letters.utf8_lossy()).join(" ")
}

test answers_to {
  "Celebrity retreating rodents", 4       => "RATS STAR"
  "Roles sent back belt", 5               => "PARTS STRAP"
  "Hand over retreating despised", 7      => "DELIVER REVILED"
  "Celebrity rodents turned", 4           => "STAR"
  "Celebrity rodents turned", 5           => ""
  "Returning swarm encounter", 4          => "MEET"
  "Avarice good backward stag perhaps", 5 => "GREED"
  "Path beheaded bar", 4                  => "RAIL"
  "", 4                                   => ""
}

test "a trim or an anagram is tried on either side of its signal, with either end defining" {
  expect answers_to(each("Bar beheaded path", "Path headless bar"), 4) == "RAIL"
  expect answers_to(each("Aircraft unfinished Mars perhaps", "Mars perhaps endless aircraft"), 5)
    == "PLANE"

  expect answers_to(each("Sea cooked canoe", "Canoe mixed sea"), 5) == "OCEAN"
}

test "a definition is tried in each of its meanings" {
  expect answers_to("Fruit mixed lemon", 5) == "MELON"
  expect answers_to("Fruit mixed pager", 5) == "GRAPE"
}
