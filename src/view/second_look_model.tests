// Generated games with restarts, which are compared with a plain model of Second look.
import random
import ../helpers/keys { ctrl_n, every_hint }
import ../helpers/play { Play }
import ../helpers/sheet { Move, Sheet }
import ../lesson { Lesson }

// A clue, and the pieces of it that have earned credit on any look.
data Card { text: Text, sheet: Sheet, paid: Set<Text> = Set(), joined_at: Int = 0 }

// The clue that Second look has open stays at the front of the line until it's finished or skipped,
// and a clue's wait is worked out from a running count of finished clues.
data Model {
  lessons: Map<Lesson, Card> = Map(),
  counts: Map<Lesson, Int> = Map(),
  line: List<Card> = [],
  finished: Int = 0,
  credit: Int = 0,
}

fn Play.new_card(self) -> Card { Card { text: @clue().text(), sheet: Sheet.blank(@clue()) } }

fn Model.due(self) -> Int { @line.count(card => @finished - card.joined_at >= 3) }

fn Model.send_to_back(edit self, card: Card) {
  sheet = Sheet { pieces: card.sheet.pieces }
  @line.push(Card { text: card.text, sheet, paid: card.paid, joined_at: @finished })
}

// Makes a move on the screen and on the card, unless the card is finished.
fn Model.play_move(edit self, edit play: Play, edit card: Card, move: Move) {
  if card.sheet.is_finished() { return }
  _ = play.press(move.keys(card.sheet))
  if card.sheet.mark(move) is some(piece) and card.paid.add(piece) { @credit += 1 }
}

// From the menu to a lesson, or else to Second look, and back.
type Parting = leave | skip | type_the_rest | be_told_the_rest
data Visit { lesson: Lesson?, moves: FewMoves, parting: Parting, restarts: Bool }
type FewMoves = List<Move> where it.size <= 4
type Visits = List<Visit> where it.size <= 16

fn Model.visit(edit self, edit play: Play, visit: Visit) {
  _ = play.press("{visit.lesson?.key else '8'}")
  if visit.lesson is none and @due() == 0 {
    expect play.app.screen is :lessons
    return
  }

  var card = if visit.lesson is some(lesson) {
    @lessons.get(lesson) else play.new_card()
  } else {
    @line[0]
  }

  screen = play.press("")
  expect play.clue().text() == card.text
  expect play.app.attempt().outlined.size == card.sheet.outlined.size
  card.sheet.expect_on(screen)

  for move in visit.moves { @play_move(edit play, edit card, move) }
  for at in 0..every_hint.size {
    if visit.parting is :type_the_rest {
      @play_move(edit play, edit card, :type_piece(u8(at), true))
    }

    if visit.parting is :be_told_the_rest { @play_move(edit play, edit card, :hint) }
  }

  is_over = card.sheet.is_finished() or visit.parting is :skip
  if card.sheet.is_finished() {
    @finished += 1
    if visit.lesson is some(lesson) { @counts.increment(lesson) }
    if card.sheet.has_reveal { @send_to_back(card) }
    _ = play.press("\r")
  } else if visit.parting is :skip {
    if visit.lesson is none or not card.sheet.outlined.is_empty() { @send_to_back(card) }
    _ = play.press(ctrl_n)
  }

  match visit.lesson {
    some(lesson) => @lessons[lesson] = if is_over { play.new_card() } else { card }
    none if is_over => {
      _ = @line.remove(0)
      expect (play.app.screen is :lessons) == (@due() == 0)
    }
    none => @line[0] = card
  }
}

fn expect_model(seed: Int, visits: [Visit]) {
  var play = Play.new(seed), model = Model {}
  for visit in visits {
    model.visit(edit play, visit)
    screen = if visit.restarts { play.restart(seed) } else { play.at_menu() }
    expect screen.contains(" {model.line.size} waiting, {model.due()} due")
    expect play.app.credit == model.credit
    expect Lesson.all.all(it => play.app.explained_count(it) == (model.counts.get(it) else 0))
  }
}

test "Second look agrees with a plain model, whenever the tutor restarts" (
  seed: Int,
  visits: Visits,
) {
  set_time_limit(120s)
  expect_model(seed, visits)
}

test "Second look agrees with a plain model in a long game, where clues come back many times" {
  set_time_limit(120s)
  var rng = random.new(each(1..=3))
  visits = List.filled_by(200, _ => Visit {
    lesson: if rng.chance(0.6) { none } else { rng.choice(Lesson.all) },
    moves: List.filled_by(rng.below(5), _ => if rng.chance(0.4) {
      Move.hint
    } else {
      Move.type_piece(u8(rng.below(6)), true)
    }),
    parting: Parting.all[rng.below(4)],
    restarts: rng.chance(0.1),
  })

  expect_model(1, visits)
}
