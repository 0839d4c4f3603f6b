import ./clue { Definition }
import ./helpers/samples { after, before, clue_for, start_clue }
import ./piece { Side, Signal }

fn reversal(signal: Signal, cue: Str, letters: Str) -> Piece {
  piece.reverse(signal, piece.stands_for(cue, letters))
}

fn trim(signal: Signal, cue: Str, letters: Str) -> Piece {
  piece.curtail(signal, piece.stands_for(cue, letters))
}

fn shuffle(signal: Signal, word: Str, letters: Str) -> Piece {
  piece.anagram(signal, piece.as_written(word), letters) else panic("they're the same letters")
}

fn expect_fair(clue: Clue, text: Str, pieces: Str) {
  expect clue.text() == text and is_fair(clue) and not is_dull(clue.wordplay)
  expect clue.wordplay.layers().map(layer => layer.text()).join(" ") == pieces
}

test "a clue with a second reading is unfair" {
  (south, tap) = (piece.stands_for("south", "S"), piece.stands_for("faucet", "TAP"))
  tamp = piece.wrap(after("swallowing"), tap, piece.stands_for("male", "M"), 2)
  expect not is_fair(clue_for("postage", piece.join(after(""), south, tamp)))
  expect is_fair(start_clue())
}

test "a clue whose one reading has other pieces is unfair" {
  carp_et =
    piece.join(after(""), piece.stands_for("vehicle", "CARP"), piece.stands_for("favorite", "ET"))
  clue = clue_for("floor covering", carp_et)
  expect reader.count_readings(clue.text(), "CARPET") == 1 and not is_fair(clue)
}

test "a clue whose one reading has its pieces around other words is unfair" {
  (car, pet) = (piece.stands_for("covering vehicle", "CAR"), piece.stands_for("favorite", "PET"))
  clue = clue_for("floor", piece.join(after(""), car, pet))
  expect reader.count_readings(clue.text(), "CARPET") == 1 and not is_fair(clue)
}

test "a clue is unfair if taking a word as it's written gives a second reading" {
  // TEN in PAT, or all of NET in TAP backward.
  ten = reversal(before("retreating"), "mesh", "NET")
  clue = clue_for("obvious", piece.wrap(before("inside"), piece.stands_for("tap", "PAT"), ten, 2))
  expect clue.text() == "Obvious retreating mesh inside tap" and not is_fair(clue)
}

test "a clue with a second answer is unfair" {
  (text, clue) = each(
    (
      "Celebrity retreating rodents",
      clue_for("celebrity", reversal(before("retreating"), "rodents", "RATS")),
    ),
    (
      "Roles sent back belt",
      clue_for("belt", reversal(after("sent back"), "roles", "PARTS"), :after),
    ),
    (
      "Hand over retreating despised",
      clue_for("hand over", reversal(before("retreating"), "despised", "REVILED")),
    ),
  )

  expect clue.text() == text and not is_fair(clue)
}

test "a reversal or a trim with one answer is fair" {
  star = reversal(after("turned"), "rodents", "RATS")
  expect_fair(clue_for("celebrity", star), "Celebrity rodents turned", "RATS STAR")

  meet = reversal(before("returning"), "swarm", "TEEM")
  expect_fair(clue_for("encounter", meet, :after), "Returning swarm encounter", "TEEM MEET")

  reed = reversal(before("backward"), "stag perhaps", "DEER")
  greed = piece.join(after(""), piece.stands_for("good", "G"), reed)
  expect_fair(clue_for("avarice", greed), "Avarice good backward stag perhaps", "G DEER REED GREED")

  rail = piece.behead(after("beheaded"), piece.stands_for("path", "TRAIL"))
  expect_fair(clue_for("bar", rail, :after), "Path beheaded bar", "TRAIL RAIL")
}

test "a clue that prints one of its own pieces is unfair" {
  (initial, ton) = (piece.stands_for("ton", "T"), piece.stands_for("heavy weight", "TON"))
  expect gives_piece_away(clue_for("unused", piece.join(after(""), initial, ton)))
}

fn hear_plus(ending: Str) -> Piece {
  piece.join(after(""), piece.stands_for("listen to", "HEAR"), piece.stands_for("unused", ending))
}

test "an ending on a word is dull" {
  expect is_dull(hear_plus(each("S", "D", "ED", "R", "ER")))
  expect not is_dull(hear_plus("T")) and not is_dull(start_clue().wordplay)
}

test "only taking a last S, D or R off a word is dull" {
  expect is_dull(trim(before("almost"), "roles", "PARTS"))
  expect is_dull(trim(before("endless"), "dwelt", "LIVED"))
  expect is_dull(trim(after("unfinished"), "afterward", "LATER"))
  expect is_dull(trim(before("almost"), "whiskers", "BEARD"))
}

test "a trim isn't dull if it drops no ending, or is one step of a larger clue" {
  plane = trim(before("most of"), "Mars perhaps", "PLANET")
  expect_fair(clue_for("aircraft", plane), "Aircraft most of Mars perhaps", "PLANET PLANE")

  roles = trim(after("cut short"), "roles", "PARTS")
  clue = clue_for("celebration", piece.join(after("before"), roles, piece.stands_for("year", "Y")))
  expect_fair(clue, "Celebration roles cut short before year", "PARTS PART Y PARTY")

  expect not is_dull(piece.behead(before("headless"), piece.stands_for("lance", "SPEAR")))
}

test "wordplay that goes through a barred word makes no clue" {
  (road, ape) = (piece.stands_for("road", "RD"), piece.stands_for("primate", "APE"))
  depar = piece.reverse(before("retreating"), piece.wrap(before("inside"), road, ape, 1))
  depart = piece.join(after("and"), depar, piece.stands_for("ton", "T"))

  good = piece.stands_for("good", "G")
  grape = piece.join(after("with"), good, shuffle(before("wild"), "reap", "RAPE"))

  sear = shuffle(before("mixed"), "sear", "ARSE")
  arseal = piece.join(after(""), sear, piece.stands_for("aluminum", "AL"))
  arsenal = piece.wrap(before("held by"), arseal, piece.stands_for("north", "N"), 4)

  (wordplay, wording, words) = each(
    (depart, "retreating primate inside road and ton", "leave"),
    (grape, "good with wild reap", "fruit"),
    (arsenal, "north held by mixed sear aluminum", "armory"),
  )

  expect wordplay.wording() == wording
  definition = Definition { words, side: each(Side.all) }
  expect Clue.of(wordplay.letters, definition, wordplay) is none
}

test "a piece may have a barred word inside it" {
  ge = reversal(before("returning"), "for example", "EG")
  grape = piece.wrap(before("in"), ge, piece.stands_for("knock", "RAP"), 1)
  expect_fair(clue_for("fruit", grape), "Fruit knock in returning for example", "EG GE RAP GRAPE")

  arsen = shuffle(before("scrambled"), "nears", "ARSEN")
  clue = clue_for("armory", piece.join(after(""), arsen, piece.stands_for("aluminum", "AL")))
  expect_fair(clue, "Armory scrambled nears aluminum", "NEARS ARSEN AL ARSENAL")
}

test "a second reading is unfair even if it goes through a barred word" {
  // GRE around AP, or G and then RE around AP.
  gre = piece.join(after(""), piece.stands_for("good", "G"), piece.stands_for("concerning", "RE"))
  ap = reversal(after("turned"), "father", "PA")
  clue = clue_for("fruit", piece.wrap(after("holding"), gre, ap, 2))
  others = reader.readings(clue.text(), "GRAPE").filter(reading => reading != own_reading(clue))
  expect others.size == 1 and others[0].wordplay.layers().any(layer => layer.text() == "RAPE")
  expect not is_fair(clue)
}

fn lair(cue: Str = "tune", signal: Str = "") -> Piece {
  piece.join(after(signal), piece.stands_for("left", "L"), piece.stands_for(cue, "AIR"))
}

test "a clue can't be set if the stock lacks its definition, a cue or a signal" {
  expect can_set(clue_for("den", lair(), :after))
  expect not can_set(clue_for("burrow", lair(), :after))
  expect not can_set(clue_for("den", lair(cue: "ditty"), :after))
  expect not can_set(clue_for("den", lair(signal: "beside"), :after))
}

test "a fair clue can't be set if its answer or shuffled word isn't one of the stock's" {
  rat = clue_for("rodent", reversal(after("turned"), stock.cues("TAR")[0], "TAR"))
  arsenal = piece.join(
    after(""),
    shuffle(before("wild"), "snear", "ARSEN"),
    piece.stands_for("aluminum", "AL"),
  )
  clue = each(rat, clue_for("armory", arsenal))
  expect is_fair(clue) and not can_set(clue)
}

test "a clue from the stock can't be set if it has a second answer" {
  clue = clue_for("celebrity", reversal(before("retreating"), "rodents", "RATS"))
  expect search.is_in_stock(clue.wordplay) and not can_set(clue)
}
