// The lessons, from one device at a time to three layers of them.
import ./search { Shape }

pub table Lesson | key: Char | title: Str     | summary: Str {
  joining        | '1'       | "Joining"      | "Pieces sit side by side: CAR and PET make CARPET."
  reversing      | '2'       | "Reversing"    | "A piece runs backward: DRAWER turns into REWARD."
  wrapping       | '3'       | "Wrapping"     | "One goes inside another: RAT in PIE is PIRATE."
  trimming       | '4'       | "Trimming"     | "An end letter is dropped: PLANET becomes PLANE."
  anagrams       | '5'       | "Anagrams"     | "A word of the clue is shuffled: CANOE gives OCEAN."
  two_deep       | '6'       | "Two layers"   | "One step feeds the next: RAT, then TAR, then START."
  three_deep     | '7'       | "Three layers" | "Work from the inside out, or from the outside in."
}

// A lesson's clues use each of its shapes about equally often.
pub fn Lesson.shapes(self) -> List<Shape> {
  joined = Shape.join(:cue, :cue)
  wrapped = Shape.wrap(:cue, :cue)
  reversed = Shape.reverse(:cue)
  match self {
    :joining => [joined]
    :reversing => [reversed, :join(:cue, reversed), :join(reversed, :cue)]
    :wrapping => [wrapped]
    :trimming => [
      :behead(:cue),
      :curtail(:cue),
      :join(:cue, :behead(:cue)),
      :join(:curtail(:cue), :cue),
    ]
    :anagrams => [:anagram, :join(:cue, :anagram), :join(:anagram, :cue)]
    :two_deep => [
      :wrap(:cue, reversed),
      :wrap(reversed, :cue),
      :wrap(:cue, :anagram),
      :wrap(:anagram, :cue),
      :wrap(:cue, :curtail(:cue)),
      :wrap(:behead(:cue), :cue),
      :wrap(:cue, joined),
      :join(:cue, wrapped),
      :join(wrapped, :cue),
      :reverse(joined),
    ]
    :three_deep => [
      :wrap(:cue, :reverse(joined)),
      :wrap(:cue, :join(:cue, reversed)),
      :wrap(:cue, :reverse(:curtail(:cue))),
      :wrap(:join(:anagram, :cue), :cue),
      :join(:cue, :wrap(:cue, reversed)),
      :join(:cue, :wrap(:anagram, :cue)),
      :join(:wrap(reversed, :cue), :cue),
      :join(:reverse(wrapped), :cue),
    ]
  }
}
