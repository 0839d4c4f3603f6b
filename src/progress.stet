// What's kept between runs, and its bytes. The stock may have changed since they were written, so
// nothing here depends on it.
import bytes { Bytes }
import crc
import ./attempt { SavedAttempt }
import ./lesson { Lesson }
import ./second_look { SavedWaiting }
import ./setter { UsedAnswers }

pub data Progress {
  credit: Int,
  last_lesson: Lesson,
  attempts: Map<Lesson, SavedAttempt>,
  explained: Map<Lesson, Int>,
  answers: UsedAnswers,
  line: List<SavedWaiting>,
}

Progress is Bytes { is_saved = true }

// A checksum follows this. Without one, a damaged cue would look like a change to the stock.
pub const heading = "cryptic progress\n"

pub fn encode(progress: Progress) -> List<u8> {
  var body = List<u8>()
  bytes.encode_deep_to(progress, edit body) catch _ { panic("a clue has only a few layers") }
  concat([heading, crc.crc32(0, body).be_bytes(), body])
}

// Returns none unless this is whole progress.
pub fn decode(contents: [u8]) -> Progress? {
  rest = try contents.strip_prefix(heading)
  checksum = try rest.be32(0)
  body = rest[4..]
  if crc.crc32(0, body) != checksum { return none }
  bytes.try_decode<Progress>(body)
}
