// The built-in stock that clues are assembled from. Each line of a file in stock/ has some letters,
// and then the cues that can stand for them, as in "ANT worker, insect".
import ./piece { Change, Letters, Side, Signal }

pub data Entry { letters: Letters, cues: List<Text> }
  where letters.size > 0 and letters.all(letter => letter is 'A'..='Z')

pub const alphabet = "ABCDEFGHIJKLMNOPQRSTUVWXYZ"

const abbreviations_file: [u8] = embed "stock/abbreviations.txt"
const pieces_file: [u8] = embed "stock/pieces.txt"
const words_file: [u8] = embed "stock/words.txt"

// Words with no cues, which a clue only uses for their letters.
const fodder_file: [u8] = embed "stock/fodder.txt"

// Obscenities and slurs, one to a line, which no piece of a clue may spell.
const barred_file: [u8] = embed "stock/barred.txt"

pub const abbreviations: List<Entry> = parse(abbreviations_file)

// These have four letters or more. Each can be an answer, which its cues define, or a piece.
pub const words: List<Entry> = parse(words_file)

const entries: List<Entry> = abbreviations + parse(pieces_file) + words

const cues_by_letters: Map<Letters, List<Text>> =
  Map.of(entries, entry => (entry.letters, entry.cues))

const fodder_by_sorted_letters: Map<Letters, List<Letters>> = (
  words.map(word => word.letters) + fodder_file.words().map(word => copy word)
).group_by(word => word.sorted())

const barred_words: Set<Letters> = Set.of(parse_barred(barred_file))

// This runs at build time, so a bad line stops the build.
fn parse(file: [u8]) -> List<Entry> {
  text = file.utf8() else panic("the stock isn't text")
  text.lines().map(line => {
    (letters, some(cues)) = line.cut(' ') else panic("a line of the stock has no cue")
    Entry { letters: letters.bytes, cues: cues.split(',').map(cue => copy cue.trim()) }
  })
}

// A line that no piece could match would bar nothing, so that stops the build too.
fn parse_barred(file: [u8]) -> List<Letters> {
  text = file.utf8() else panic("the barred words aren't text")
  text.lines().filter(line => not line.is_blank()).map(line => {
    word = line.trim().bytes.upper_ascii()
    if not word.all(letter => letter is 'A'..='Z') { panic("a barred word has more than letters") }
    word
  })
}

// Only a whole word counts.
pub fn is_barred(letters: [u8]) -> Bool { barred_words.has(letters) }

// The words that can stand for these letters in a clue. Most letters have none.
pub fn cues(letters: [u8]) -> [Text] { cues_by_letters.get(letters) else [] }

// All the letters of this size that a cue can stand for.
pub fn letters_of_size(size: Size) -> List<Letters> {
  claim every letters: Letters {
    if letters.size == size and not cues(letters).is_empty() { result.has(letters) }
  }

  cues_by_letters.keys().filter(letters => letters.size == size)
}

// The words whose letters can be shuffled into these. A reversal isn't an anagram.
pub fn anagrams(letters: [u8]) -> List<Letters> {
  same_letters = fodder_by_sorted_letters.get(letters.sorted()) else return []
  same_letters.filter(word => word != letters and word.reversed() != letters)
}

pub type Device = change(Change) | join | wrap

// No words signal two devices, so a learner who knows a signal can trust it.
pub fn signals(device: Device) -> List<Signal> {
  claim every signal in result { is_found(device, signal) }

  of_device(all_signals, device)
}

// A proof knows that a parameter meets its type's `where`, but doesn't know that of a constant.
fn of_device(all: [KnownSignal], device: Device) -> List<Signal> {
  claim every signal in result { is_found(device, signal) }

  all.filter(known => known.device == device).map(known => known.signal)
}

// The reader's lookup finds this signal, with its own device and side. If not, the build stops.
type KnownSignal { device: Device, signal: Signal } where is_found(device, signal)

pub fn is_found(device: Device, signal: Signal) -> Bool {
  meaning_of_signal(signal.words) == (device, signal.side)
    and signal.words == signal.words.lower_ascii()
    and signal.words.split(' ').count() <= max_signal_words
    and (device is :join or not signal.words.is_empty())
}

const all_signals: List<KnownSignal> =
  devices.flat_map(device => parse_signals(device).map(signal => KnownSignal { device, signal }))

fn parse_signals(device: Device) -> List<Signal> {
  (before, after) = signal_words(device)
  before.split(',').map(text => Signal { words: text, side: :before })
    + after.split(',').map(text => Signal { words: text, side: :after })
}

// The signals that stand before the main piece, and those that stand after it. Most joins have no
// signal, so that choice is here several times.
table signal_words(device: Device) -> (Str, Str) {
  :join             => ("after,following", ",,,,,with,and,before")
  :wrap             => ("in,inside,entering,held by,within", "holding,around,swallowing,hugging")
  :change(:reverse) => ("returning,backward,retreating", "turned,back,reversed,sent back")
  :change(:anagram) => ("mixed,broken,wild,scrambled", "confused,dancing,in a mess,cooked")
  :change(:behead)  => ("headless,topless", "beheaded,losing its head")
  :change(:curtail) => ("endless,almost,most of", "cut short,unfinished")
}

pub const devices: List<Device> = [Device.join, :wrap] + Change.all.map(it => Device.change(it))

const meanings: Map<Text, (Device, Side)> = Map.of_pairs(
  devices.flat_map(
    device => parse_signals(device).map(signal => (signal.words, (device, signal.side)))
  )
)

pub const max_signal_words: Size = meanings.keys().map(text => text.words().count()).max() else 0

// No words at all mean a join.
pub fn meaning_of_signal(text: Str) -> (Device, Side)? { meanings.get(text) }
