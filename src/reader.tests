fn readings(text: Str, answer: Str) -> Int { count_readings(text, answer.bytes) }

test readings {
  "Floor covering vehicle favorite", "CARPET"       => 1
  "Favorite after vehicle floor covering", "CARPET" => 1
  "Begin rodent turned inside street", "START"      => 1
  "Buccaneer tart holding rodent", "PIRATE"         => 1
  "Mixed canoe sea", "OCEAN"                        => 1
  "Aircraft endless Mars perhaps", "PLANE"          => 1
  "Headless vapor side", "TEAM"                     => 1
}

test "wordplay that misses the answer has no reading" {
  expect readings("Floor covering favorite vehicle", "CARPET") == 0
  expect readings("Begin rodent inside street", "START") == 0
  expect readings("Buccaneer tart inside rodent", "PIRATE") == 0
  expect readings("Rodent turned inside street", "START") == 0
  expect readings("", "START") == 0
}

test "a signal that works on either of two spans has two readings" {
  // S + (TAP around M), or (S + TAP) around M.
  expect readings("Postage south faucet swallowing male", "STAMP") == 2

  // M in (PART reversed), or (M in PART) reversed.
  expect readings("Vagrant male within role turned", "TRAMP") == 2
}

fn answers_to(text: Str, size: Size) -> Text {
  answers(text, size).map(letters => letters.utf8_lossy()).join(" ")
}

test answers_to {
  "Celebrity retreating rodents", 4       => "RATS STAR"
  "Roles sent back belt", 5               => "PARTS STRAP"
  "Hand over retreating despised", 7      => "DELIVER REVILED"
  "Celebrity rodents turned", 4           => "STAR"
  "Celebrity rodents turned", 5           => ""
  "Returning swarm encounter", 4          => "MEET"
  "Avarice good backward stag perhaps", 5 => "GREED"
  "Path beheaded bar", 4                  => "RAIL"
  "", 4                                   => ""
}

test "a trim or an anagram is tried on either side of its signal, with either end defining" {
  expect answers_to(each("Bar beheaded path", "Path headless bar"), 4) == "RAIL"
  expect answers_to(each("Aircraft unfinished Mars perhaps", "Mars perhaps endless aircraft"), 5)
    == "PLANE"

  expect answers_to(each("Sea cooked canoe", "Canoe mixed sea"), 5) == "OCEAN"
}

test "a definition is tried in each of its meanings" {
  expect answers_to("Fruit mixed lemon", 5) == "MELON"
  expect answers_to("Fruit mixed pager", 5) == "GRAPE"
}
