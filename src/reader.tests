fn readings(text: Str, answer: Str) -> Int { count_readings(text, answer.bytes) }

test readings {
  "Floor covering vehicle favorite", "CARPET"       => 1
  "Favorite after vehicle floor covering", "CARPET" => 1
  "Begin rodent turned inside street", "START"      => 1
  "Buccaneer tart holding rodent", "PIRATE"         => 1
  "Mixed canoe sea", "OCEAN"                        => 1
  "Aircraft endless Mars perhaps", "PLANE"          => 1
  "Headless vapor side", "TEAM"                     => 1
}

test "wordplay that misses the answer has no reading" {
  expect readings("Floor covering favorite vehicle", "CARPET") == 0
  expect readings("Begin rodent inside street", "START") == 0
  expect readings("Buccaneer tart inside rodent", "PIRATE") == 0
  expect readings("Rodent turned inside street", "START") == 0
  expect readings("", "START") == 0
}

test "a signal that works on either of two spans has two readings" {
  // S + (TAP around M), or (S + TAP) around M.
  expect readings("Postage south faucet swallowing male", "STAMP") == 2

  // M in (PART reversed), or (M in PART) reversed.
  expect readings("Vagrant male within role turned", "TRAMP") == 2
}
