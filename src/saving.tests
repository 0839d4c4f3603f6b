// What the real main reads, saves, refuses and says, on a simulated machine.
import codec
import io
import sim
import system
import server/scenarios { main_host, read_file_bytes, start_command, write_file }
import ./helpers/keys { ctrl_n, escape, every_hint }
import ./helpers/tutor { exits, fresh, fresh_game, launch, leave, press, screen }
import ./main
import ./reader

const home_file = "/home/ann/.cryptic-progress"
const in_folder = "--seed 4392 --progress folder/mine"

fn saved_bytes() -> List<u8> { read_file_bytes("mine") else panic("it was saved") }

fn credit_in(file: Str) -> Int? { progress.decode(try read_file_bytes(file))?.credit }

fn set_free_bytes(count: Int) { main_host().edit_disk(disk => disk.free_bytes = count) }

fn disk_changes() -> Int { main_host().edit_disk(disk => disk.changes_tried) }

fn rename(from: Path, to: Path) { main_host().run_function(() => io.rename(from, to)) }

fn names_in(folder: Path) -> List<Text> { main_host().run_function(() => io.list_names(folder)) }

fn not_saved_in(file: Str) -> Text { "cryptic: progress was not saved in {file}\n" }

fn expect_refusal(arguments: Str, file: Str, reason: Str) {
  before = read_file_bytes(file)
  result = scenarios.run_command(arguments)
  expect result.exit_code == 1 and result.stdout == ""
  expect result.stderr.contains(file) and result.stderr.contains(reason)
  expect read_file_bytes(file) == before
}

test "a tutor that's killed has saved every move, but not a half-typed guess" with scenarios {
  scenarios.run(main.main, autostart: false, () => {
    first = launch(fresh)
    expect press(first, "1air\r?la").contains("› la")
    leave(first, :signal(:kill))

    second = launch("--progress mine")
    expect screen(second).contains("Credit 1") and not screen(second).contains("Not saved")
    shown = press(second, "1")
    expect shown.contains("┆ Left ┆ │ tune │ den (4)") and shown.contains("╰ AIR ─╯")
    expect shown.contains("› Type a piece")
    expect press(second, "?").contains("Hint: that piece is L.")
  })
}

test "a first letter stays through other lessons and a kill" with scenarios {
  scenarios.run(main.main, autostart: false, () => {
    first = launch(fresh)
    for keys in ["1{ctrl_n}{ctrl_n}{ctrl_n}ta??\rt\rtablet\rlet\r", escape, "2", escape] {
      _ = press(first, keys)
    }

    expect press(first, "1").contains("╰ T?? ┄╯")
    leave(first, :signal(:kill))

    second = launch("--progress mine")
    expect press(second, "1").contains("╰ T?? ┄╯")
    shown = press(second, "?")
    expect shown.contains("╰ TAB ─╯")
      and shown.contains("Explained!")
      and shown.contains("Credit 2")
    expect press(second, escape).contains("1 waiting")
  })
}

test "a file that isn't whole progress is refused, and left as it was" with scenarios {
  scenarios.run(main.main, autostart: false, () => {
    leave(launch(fresh), :ctrl_c)
    good = read_file_bytes("mine") else panic("it was saved")
    write_file("mine", each(copy "hello".bytes, List<u8>(), copy good[..good.size / 2]))
    expect_refusal(each(fresh, "--progress mine"), "mine", "isn't this tutor's progress")
  })
}

test "a file that can't be read, or is in a missing folder, is refused" with scenarios {
  scenarios.run(main.main, autostart: false, files: [("folder/mine", "hello")], () => {
    expect_refusal("--progress folder", "folder", "can't read")
    expect_refusal("--progress nowhere/mine", "nowhere/mine", "folder that doesn't exist")
    main_host().edit_disk(disk => disk.denied = ["folder/mine"])
    expect_refusal("--progress folder/mine", "folder/mine", "can't read")
  })
}

test "a file that's in use is refused, and its tutor and one beside it play on" with scenarios {
  scenarios.run(main.main, autostart: false, () => {
    (first, beside) = (launch(fresh), launch("--seed 4392 --progress yours"))
    expect_refusal(fresh, "mine", "in use")
    beside.type_text("1l\rair\r")
    expect press(first, "1air\r").contains("Credit 1")
    expect_refusal(fresh, "mine", "in use")

    leave(first, :ctrl_c)
    leave(beside, :ctrl_c)
    expect screen(launch(fresh)).contains("Credit 1")
    expect screen(launch("--progress yours")).contains("Credit 2")
  })
}

test "of tutors that start on one file at the same time, just one plays" with scenarios {
  scenarios.run(main.main, autostart: false, () => {
    if each(false, true) { leave(launch(fresh), :ctrl_c) }
    simulate(only: [], () => {
      tutors = List.filled_by(3, _ => start_command(fresh, has_terminal: true))
      scenarios.wait(5s)
      expect tutors.count(tutor => tutor.exit_code() is none) == 1
      expect tutors.count(tutor => tutor.exit_code() == 1 and tutor.stderr().contains("in use"))
        == 2
    })
  })
}

test "progress is kept in the home folder, unless there's only a seed" with scenarios {
  files: [(Str, [u8]); 1] = [(home_file, "hello")]
  scenarios.run(main.main, autostart: false, settings: ["HOME=/home/ann"], files: files, () => {
    expect_refusal("", home_file, "isn't this tutor's progress")
    seeded = launch("--seed 4392")
    expect press(seeded, "1").contains("Left tune den (4)")
    expect not press(seeded, "air\r").contains("Not saved")
    leave(seeded, :ctrl_c)
    expect scenarios.read_file(home_file) == "hello"

    scenarios.remove_file(home_file)
    first = launch("")
    expect press(first, "4{every_hint}").contains("Explained!")
    leave(first, :ctrl_c)
    expect press(launch(""), "\r").contains("Explained!")
  })
}

test "a bad option is named, --help lists the good ones, and neither makes a file" with scenarios {
  files: [(Str, [u8]); 1] = [("/home/ann/other", "")]
  scenarios.run(main.main, autostart: false, settings: ["HOME=/home/ann"], files: files, () => {
    for (option, value) in [("--seed", "x"), ("--progress", `""`), ("--frob", "")] {
      result = scenarios.run_command("{option} {value}")
      expect result.exit_code == 2 and result.stdout == ""
      expect result.stderr.lines() is [line] and line.contains(option)
    }

    help = scenarios.run_command("--help")
    expect help.exit_code == 0
    expect help.stdout.contains("--seed N") and help.stdout.contains("--progress FILE")
    expect names_in("/home/ann") == ["other"]
  })
}

test "with no home folder, every screen says that nothing is saved" with scenarios {
  setting = each("OTHER=1", "HOME=", "HOME=/nowhere", "HOME=/dev/null")
  scenarios.run(main.main, autostart: false, settings: [setting], () => {
    tutor = launch("")
    for keys in ["", "7", "??", "\t"] { expect press(tutor, keys).contains("Not saved") }
    leave(tutor, :ctrl_c)
  })
}

test "after a failed save, every screen says so until one succeeds" with scenarios {
  scenarios.run(main.main, autostart: false, () => {
    tutor = launch(fresh)
    set_free_bytes(0)
    for keys in ["1air\r", "\t", "\t", escape, "1"] {
      expect press(tutor, keys).contains("Not saved")
    }

    set_free_bytes(1_000_000)
    if each(true, false) { expect not press(tutor, "?").contains("Not saved") }
    leave(tutor, :ctrl_c)
    expect screen(launch(fresh)).contains("Credit 1")
  })
}

test "a backup that's copied over the file during play is kept" with scenarios {
  scenarios.run(main.main, autostart: false, () => {
    earlier = fresh_game()
    _ = press(earlier, "l\rair\rlair\r")
    leave(earlier, :quit)
    backup = saved_bytes()
    scenarios.remove_file("mine")

    tutor = fresh_game()
    write_file("mine", backup)
    shown = press(tutor, "l\r")
    expect shown.contains("Credit 1") and shown.contains("Not saved")
    leave(tutor, :quit)
    expect saved_bytes() == backup and tutor.stderr() == not_saved_in("mine")

    menu = screen(launch(fresh))
    expect menu.contains("Credit 3")
    expect menu.lines().any(line => line.contains("Joining") and line.contains("✓ 1"))
  })
}

test "whatever is written into the file is kept, and saving resumes once it's gone" with scenarios {
  scenarios.run(main.main, autostart: false, () => {
    tutor = fresh_game()
    var damaged = saved_bytes()
    damaged[damaged.size / 2] ^= 1
    other = each(copy "my notes".bytes, List<u8>(), damaged)

    // This leaves the file's modification time as it was.
    main_host().edit_disk(disk => disk.files["mine"] = other)
    expect press(tutor, "l\r").contains("Not saved") and saved_bytes() == other

    scenarios.remove_file("mine")
    expect not press(tutor, "air\r").contains("Not saved")
    leave(tutor, :quit)
    expect tutor.stderr() == "" and screen(launch(fresh)).contains("Credit 2")
  })
}

test "a copy of what was last saved is no change" with scenarios {
  scenarios.run(main.main, autostart: false, () => {
    tutor = fresh_game()
    _ = press(tutor, "l\r")
    write_file("mine", saved_bytes())
    _ = press(tutor, "air\r")
    leave(tutor, :quit)
    expect not tutor.terminal_output().contains("Not saved") and tutor.stderr() == ""
    expect screen(launch(fresh)).contains("Credit 2")
  })
}

test "a write during a save is kept, unless only the rename was left to do" with scenarios {
  set_time_limit(120s)
  scenarios.run(main.main, autostart: false, () => {
    tutor = fresh_game()
    (operation, is_replaced) = (each(1..=40), each(false, true))
    (shown, paused) = sim.pause_at_file_operation(
      operation,
      1m,
      () => press(tutor, "l\r"),
      _ => {
        if is_replaced { scenarios.remove_file("mine") }
        write_file("mine", "my notes")
        disk_changes()
      },
    )

    if operation == 40 { expect paused is none }  // So no operation was left out.
    changes_before = paused else return

    // The last two changes of a save are the rename and the sync of its folder.
    expect saved_bytes() == "my notes".bytes or disk_changes() - changes_before == 2
    expect shown.contains("Credit 1")
  })
}

test "leaving says so if the last try at saving fails" with scenarios {
  scenarios.run(main.main, autostart: false, files: [("folder/other", "")], () => {
    tutor = fresh_game(in_folder)
    _ = press(tutor, "l\r")
    rename("folder", "moved")
    expect press(tutor, "air\r").contains("Not saved")
    if each(false, true) {
      rename("moved", "folder")
      leave(tutor, each(exits))
      expect tutor.stderr() == "" and screen(launch(in_folder)).contains("Credit 2")
    } else {
      leave(tutor, each(exits))
      expect tutor.stderr() == not_saved_in("folder/mine")
    }
  })
}

test "leaving says so if there's no home folder, unless there's a seed" with scenarios {
  setting = each("OTHER=1", "HOME=", "HOME=/nowhere", "HOME=/dev/null")
  scenarios.run(main.main, autostart: false, settings: [setting], () => {
    tutor = launch("")
    _ = press(tutor, "1")
    leave(tutor, each(exits))
    expect tutor.stderr() == "cryptic: progress was not saved, since there's no home folder\n"

    seeded = fresh_game("--seed 4392")
    leave(seeded, :quit)
    expect seeded.stderr() == ""
  })
}

test "a home folder may come or go during play" with scenarios {
  files: [(Str, [u8]); 1] = [("/home/moved/other", "")]
  scenarios.run(main.main, autostart: false, settings: ["HOME=/home/ann"], files: files, () => {
    tutor = launch("")
    expect screen(tutor).contains("Not saved")
    rename("/home/moved", "/home/ann")
    expect not press(tutor, "1?").contains("Not saved") and credit_in(home_file) == 0

    rename("/home/ann", "/home/moved")
    expect press(tutor, "?").contains("Not saved")
    leave(tutor, :quit)
    expect tutor.stderr() == "cryptic: progress was not saved, since there's no home folder\n"
  })
}

test "leaving names the home folder's file if that's what couldn't be saved" with scenarios {
  files: [(Str, [u8]); 1] = [("/home/ann/other", "")]
  scenarios.run(main.main, autostart: false, settings: ["HOME=/home/ann"], files: files, () => {
    tutor = launch("")
    write_file(home_file, "my notes")
    _ = press(tutor, "1?")
    leave(tutor, :quit)
    expect tutor.stderr() == not_saved_in(home_file)
  })
}

test "a file that's removed after the last move was saved stays removed" with scenarios {
  scenarios.run(main.main, autostart: false, () => {
    tutor = fresh_game()
    _ = press(tutor, "l\r")
    scenarios.remove_file("mine")
    leave(tutor, each(exits))
    expect tutor.stderr() == "" and read_file_bytes("mine") is none
  })
}

test "a file that's removed while Not saved is up is made again on quitting" with scenarios {
  scenarios.run(main.main, autostart: false, () => {
    tutor = fresh_game()
    _ = press(tutor, "l\r")
    write_file("mine", "my notes")
    expect press(tutor, "air\r").contains("Not saved")
    scenarios.remove_file("mine")
    leave(tutor, :quit)
    expect tutor.stderr() == "" and screen(launch(fresh)).contains("Credit 2")
  })
}

test "a failed save is tried again after a hint, but not after a miss" with scenarios {
  scenarios.run(main.main, autostart: false, () => {
    tutor = fresh_game()
    write_file("mine", "my notes")
    _ = press(tutor, "l\r")
    scenarios.remove_file("mine")
    expect press(tutor, "song\r").contains("Not saved") and read_file_bytes("mine") is none
    expect not press(tutor, "?").contains("Not saved")
    leave(tutor, :quit)
    expect screen(launch(fresh)).contains("Credit 1")
  })
}

// The pieces of seed 4392's first three clues.
const guesses = ["l", "air", "lair", "b", "oat", "boat", "c", "rate", "crate"]

type Event = guess | fill_disk | free_disk | move_folder | overwrite | remove
type Events = List<Event> where it.size <= 9

test "however I leave, I'm told just if my last move was never saved" (
  events: Events,
  exit_choice: u8,
) with scenarios {
  set_time_limit(120s)
  scenarios.run(main.main, autostart: false, files: [("folder/other", "")], () => {
    tutor = fresh_game(in_folder)
    var credit = 0, was_saved = true, is_moved = false
    for event in events {
      file = if is_moved { "moved/mine" } else { "folder/mine" }
      match event {
        :guess => {
          credit += 1
          expect press(tutor, "{guesses[credit - 1]}\r\r").contains("Credit {credit}")
          was_saved = credit_in(file) == credit
        }
        :fill_disk => set_free_bytes(0)
        :free_disk => set_free_bytes(1_000_000)
        :move_folder => {
          if is_moved { rename("moved", "folder") } else { rename("folder", "moved") }
          is_moved = not is_moved
        }
        :overwrite => write_file(file, "my notes")
        :remove => scenarios.remove_file(file)
      }
    }

    leave(tutor, exits[exit_choice % exits.size])
    is_safe = was_saved or credit_in("folder/mine") == credit
    expect tutor.stderr() == if is_safe { "" } else { not_saved_in("folder/mine") }
  })
}

test "a signal in the middle of a save loses nothing" with scenarios {
  set_time_limit(120s)
  scenarios.run(main.main, autostart: false, () => {
    tutor = fresh_game()
    operation = each(1..=40)
    (_, paused) = sim.pause_at_file_operation(
      operation,
      1m,
      () => press(tutor, "l\r"),
      _ => { tutor.signal(:term) },
    )

    if operation == 40 { expect paused is none }  // So no operation was left out.
    if paused is none { return }
    expect tutor.exit_code() == 143 and tutor.stderr() == "" and credit_in("mine") == 1
  })
}

test "a file is saved under its own name, even if that isn't UTF-8" with scenarios {
  scenarios.run(main.main, autostart: false, () => {
    name = each(system.decode_file_name(['z', 'o', 0xeb]), "zoë")
    others = names_in(".")
    for index, guess in ["l", "air"] {
      tutor = launch("--seed 4392 --progress {name}")
      expect screen(tutor).contains("Credit {index}")
      expect not press(tutor, "1{guess}\r").contains("Not saved")
      leave(tutor, :quit)
      expect tutor.stderr() == "" and credit_in(name) == index + 1
      expect names_in(".") == others + [name]
    }
  })
}

// What a learner reads of a clue that has nothing solved.
fn clue_on(shown: Str) -> Text {
  line = shown.lines().first_where(line => line.trim().ends_with(")")) else panic("there's a clue")
  copy line.trim()
}

fn answer_to(clue: Str) -> List<u8> {
  (text, some(length)) = clue.cut_text(" (") else panic("it has a length")
  [answer] = reader.answers(text, length.trim_suffix(")").to_int() else 0) else panic("it's fair")
  answer
}

test "five runs with one seed skip 100 different answers" with scenarios {
  set_time_limit(120s)
  scenarios.run(main.main, autostart: false, () => {
    var answers = Set<List<u8>>(), left = ""
    for run in 0..5 {
      tutor = launch("--seed 1 --progress mine")
      var clue = clue_on(press(tutor, "3"))
      expect run == 0 or clue == left
      for _ in 0..20 {
        answers.add(answer_to(clue))
        clue = clue_on(press(tutor, ctrl_n))
      }

      left = clue
      leave(tutor, :ctrl_c)
    }

    expect answers.size == 100
  })
}

// The tutor wrote these two files before hints had first letters. Don't make them again.
// Seed 4392, after three skips in Joining, LET and one hint.
const old_pill_game = """
  Y3J5cHRpYyBwcm9ncmVzcwpz66M0hvwBCQ1zG2wopzHeOWDAWjFiwFoxhvsva0nYWNCAc8O02IKxe/7Lw00ZguRJPfbAp2ZA
  grF7/svBp+1EYmlsbENUQUKCsXv+y8Gn7UVhbGxvd0NMRVRGVEFCTEVUYUNMRVRhQ1RBQmBgguRJPfbAp2ZEcGlsbILIBN8T
  ZERMQUlSREJPQVRFQ1JBVEVGVEFCTEVUYGAB
  """

// Seed 4392, with four clues finished and "Left tune den" open in Second look. AIR and LAIR earned
// credit on its first look, L is typed now, and AIR is outlined. Joining's clue has had three
// hints.
const old_second_look = """
  Y3J5cHRpYyBwcm9ncmVzcwrmgxGzhvwBCQ1zG2wopzHeOaECjWSOxYb7L2tJ2FjQgHPDtNiCsXv+y8NNGYLkST32wKdmQIKx
  e/7LwaftRGxlZnRBTIKxe/7LwaftRHR1bmVDQUlSRExBSVJhQUxhQ0FJUmBiQ0FJUkRMQUlSguRJPfbAp2ZDZGVuAMBaMWLA
  WjGG+y9rSdhY0IBzw7TYgrF7/svDTRmC5Ek99sCnZkNhbmSCsXv+y8Gn7UlzdHJlZXRjYXJEVFJBTYKxe/7LwaftR3Bhcmtp
  bmdBUEVUUkFNUGBiRFRSQU1BUGFEVFJBTWCC5Ek99sCnZkd2YWdyYW50gsgE3xNlRExBSVJEQk9BVEVDUkFURUZUQUJMRVRF
  VFJBTVBgYsBaMQQM
  """

// A later tutor wrote this one, which has a first letter. Don't make it again either. Seed 4392,
// with two clues skipped after a hint and three finished. "Left tune den" is open in Second look,
// with L typed and AIR's first letter shown.
const old_first_letter = """
  Y3J5cHRpYyBwcm9ncmVzcwpmpCgOhvwBCQ1zG2wopzHeOaICjWSOxYf7L2tJ2FjQgHPDtNjH24Kxe/7Lw00ZguRJPfbAp2ZA
  grF7/svBp+1EbGVmdEFMgrF7/svBp+1EdHVuZUNBSVJETEFJUmFBTGFDQUlSYGCC5Ek99sCnZkNkZW5hQ0FJUgCH+y9rSdhY
  0IBzw7TYx9uCsXv+y8NNGYLkST32wKdmQIKxe/7LwaftRmJpc2hvcEFCgrF7/svBp+1GY2VyZWFsQ09BVERCT0FUYGBgYILk
  ST32wHvHRnZlc3NlbGAAwFoxYsBaMYf7L2tJ2FjQgHPDtNjH24Kxe/7Lw00ZguRJPfbAp2ZDYW5kgrF7/svBp+1Jc3RyZWV0
  Y2FyRFRSQU2CsXv+y8Gn7UdwYXJraW5nQVBFVFJBTVBjRFRSQU1BUEVUUkFNUGBgYILkST32wKdmR3ZhZ3JhbnRggsgE3xNl
  RExBSVJEQk9BVEVDUkFURUZUQUJMRVRFVFJBTVBgYsBaMQMK
  """

fn from_base64(text: Str) -> List<u8> { codec.from_base64(text) else panic("it's base64") }

test "an older tutor's file opens with its credit, pieces and outline" with scenarios {
  scenarios.run(main.main, autostart: false, () => {
    write_file("mine", from_base64(old_pill_game))
    tutor = launch("--progress mine")
    expect screen(tutor).contains("Credit 1")
    shown = press(tutor, "1")
    expect shown.contains("┆ Bill ┆ │ allow │ pill (6)") and shown.contains("╰ ??? ┄╯")
    expect shown.contains("╰─ LET ─╯") and shown.contains("1 of 3 pieces")
    expect press(tutor, "?").contains("╰ T?? ┄╯")

    // This tutor would have written other bytes, but that doesn't make it a changed file.
    expect not screen(tutor).contains("Not saved")
  })
}

test "an older tutor's file keeps its counts, its reveals and Second look" with scenarios {
  scenarios.run(main.main, autostart: false, () => {
    write_file("mine", from_base64(old_second_look))
    tutor = launch("--progress mine")
    expect ["Credit 12", "✓ 4", "1 waiting, 1 due"].all(text => screen(tutor).contains(text))
    shown = press(tutor, "1")
    expect shown.contains("1 of 3 pieces") and shown.count(" hint  │") == 2

    _ = press(tutor, escape)
    expect press(tutor, "8").contains("│ Left │ ┆ tune ┆ den (4)")
    finished = press(tutor, "air\rlair\r")
    expect finished.contains("Explained!") and finished.contains("Credit 12")
  })
}

test "an older tutor's file keeps a first letter, and the order of the line" with scenarios {
  scenarios.run(main.main, autostart: false, () => {
    write_file("mine", from_base64(old_first_letter))
    tutor = launch("--progress mine")
    expect ["Credit 10", "✓ 3", "2 waiting, 2 due"].all(text => screen(tutor).contains(text))
    shown = press(tutor, "8")
    expect shown.contains("│ Left │ ┆ tune ┆ den (4)") and shown.contains("1 of 3 pieces")
    expect shown.contains("╰─ L ──╯ ╰ A?? ┄╯")
    expect press(tutor, "air\rlair\r").contains("Credit 12")
    expect press(tutor, "\r").contains("Vessel bishop cereal (4)")
  })
}

test "an older tutor's file isn't rewritten until there's a move" with scenarios {
  scenarios.run(main.main, autostart: false, () => {
    contents = from_base64(each(old_pill_game, old_second_look, old_first_letter))
    write_file("mine", contents)
    tutor = launch("--progress mine")
    _ = press(tutor, "{each("1", "8")}\t\tsong")
    leave(tutor, :ctrl_c)
    expect saved_bytes() == contents and tutor.stderr() == ""
  })
}
