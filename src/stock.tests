test "letters are looked up in every file" {
  expect cues("ST") == ["street", "saint"]
  expect cues("RAT") == ["rodent"]
  expect cues("START") == ["begin"]
  expect cues("QX").is_empty()
}

test "an anagram is a different word, and not just the same one backward" {
  expect anagrams("SILENT").map(word => word.utf8_lossy()) == ["ENLIST", "LISTEN", "TINSEL"]
  expect anagrams("EVIL").is_empty() and anagrams("QX").is_empty()
}

test "each entry is in capitals, is listed once, and has cues that don't give it away" {
  expect cues_by_letters.size == entries.size
  for entry in entries {
    expect entry.letters.size > 0 and entry.letters.all(letter => letter is 'A'..='Z')
    for cue in entry.cues {
      expect not cue.is_empty() and cue.is_ascii()
      expect not cue.words().any(word => word.equals_no_case_ascii(entry.letters))
    }
  }
}

test "a signal has one meaning, and is never a cue" {
  var seen = Set.of(entries.flat_map(entry => entry.cues))
  for device in devices {
    for signal in signals(device) {
      if signal.words.is_empty() {
        expect device is :join and signal.side is :after
      } else {
        expect not seen.has(signal.words)
        seen.add(signal.words)
      }
    }
  }
}

test "a barred word only counts as a whole" {
  expect is_barred(each("RAPE", "RAPED", "RAPER", "RAPES", "RAPIST", "ARSE", "ARSES"))
  expect not is_barred(each("GRAPE", "ARSENAL", "PARSNIP", "ARSEN", "RAP", ""))
}

test "every line of the list is barred, and the stock has none of them" {
  expect barred_file.words().all(word => is_barred(word.upper_ascii()))
  expect not entries.any(entry => is_barred(entry.letters))
  expect not fodder_file.words().any(word => is_barred(word))
}

test "a barred word may be added in either case, with stray spaces or blank lines" {
  expect parse_barred("DRAT\r\n\n  Bother \ndarn").map(word => word.utf8_lossy())
    == ["DRAT", "BOTHER", "DARN"]
}
