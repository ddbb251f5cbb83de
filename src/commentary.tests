import extra/term_ui as ui
import ./chord { Chord, Seat }
import ./fault { Fault }
import ./game { Game, down }
import ./performance { Performance }
import ./repertoire { Piece }
import ./singer { Level }

const notes: [Pitch; 12] = [:c5, :c5, :c5, :e4, :e4, :e4, :e4, :e4, :e4, :e4, :e4, :c3]

// Describes each incident of the fault. A tick has a letter for each singer: b if they breathed, g
// if they gasped, a digit if they sang that much, and a dot if they sang what's written, which
// is 8.
fn descriptions(fault: Fault, ticks: [Str]) -> List<Text> {
  var recording = Recording.new()
  for tick in ticks {
    var voices = [Voice.sang(8); 12]
    for seat in seats {
      if tick[seat] == 'b' { voices[seat] = :breathed }
      if tick[seat] == 'g' { voices[seat] = :gasped }
      if tick[seat].to_digit(10) is some(effort) { voices[seat] = :sang(effort) }
    }

    recording.add(Sample { chord: Chord { notes, level: 8 }, voices })
  }

  recording.incidents
    .filter(incident => incident.fault == fault)
    .map(incident => describe(incident, recording))
}

test "only those who were away from that note, at that time, are named" {
  ticks = [
    "g..b.......g", "............", ".bb.g......b", "............", ".g..........", ".gb.........",
  ]
  expect descriptions(:scramble(:c5), ticks) == [
    "Scramble on C5: Ada gasped",
    "Scramble on C5: Bea, Cleo breathed",
    "Scramble on C5: Bea gasped; Cleo breathed",
  ]
  expect descriptions(:hole(:c3), ticks) == ["Hole in C3: Lev gasped", "Hole in C3: Lev breathed"]
}

test "more than three singers are counted, and not named" {
  expect descriptions(:scramble(:e4), ["...gggbbbb.."])
    == ["Scramble on E4: Dara, Esme, Fay gasped; 4 singers breathed"]
}

test "a lurch is described at its worst" {
  expect descriptions(:lurch, ["b..b........", "b..bg.......", "...bg......."])
    == ["Lurch to 75% volume, with 3 singers away"]
}

test "a lurch counts those who are away and those who are short of air, and leaves out a 0" {
  (tick, words) = each(
    ("1..1........", "85% volume, with 2 singers short of air"),
    ("g..1........", "84% volume, with 1 singer away and 1 short of air"),
    ("b..7.1......", "83% volume, with 1 singer away and 2 short of air"),
    ("bg.7........", "82% volume, with 2 singers away and 1 short of air"),
    ("bg.89.......", "84% volume, with 2 singers away"),
  )
  expect descriptions(:lurch, [tick]) == ["Lurch to {words}"]
}

test "a lurch is described at the first of its ticks that have the same percentage" {
  // These round down to the same percentage, though the second is a unit quieter.
  var recording = Recording.new()
  for voice in [Voice.sang(1), :gasped] {
    var voices = [Voice.sang(14); 12]
    (voices[0], voices[1], voices[2]) = (voice, :breathed, :sang(12))
    recording.add(Sample { chord: Chord { notes, level: 14 }, voices })
  }

  lurch = Incident { fault: :lurch, start: 0, end: 2 }
  expect recording.incidents.has(lurch)
  expect describe(lurch, recording) == "Lurch to 82% volume, with 1 singer away and 2 short of air"
}

test "a lurch with nobody away is put down to those who ran out of air" {
  words = "Lurch to 83% volume, with 3 singers short of air"
  var game = Game.played(:thin_air, [(110, "2"), (184, "")])
  expect game.message() == words
  game.finish(_ => none)
  expect game.row_with("▼ beat 19").trim() == "▼ beat 19  {words}"
  expect game.screen().contains("33% clean") and game.screen().contains("Fault 1 of 77")
}

test "the review gives each lurch's whole line in 80 columns" {
  (piece, keys, at, fault, beat, words) = each(
    (Piece.thin_air, "2", 110, 17, 27, "62% volume, with 6 singers away and 1 short of air"),
    (Piece.first_breath, "", 0, 24, 36, "81% volume, with 4 singers away and 1 short of air"),
    (Piece.first_breath, "", 0, 3, 23, "80% volume, with 4 singers away"),
    (Piece.first_breath, "1qaz", 50, 1, 6, "83% volume, with 4 singers away"),
    // Ada sings her last 7 units here, but that's all that's written.
    (Piece.first_breath, "1qaz", 50, 7, 25, "84% volume, with 5 singers away"),
  )
  var game = Game.played(piece, [(at, keys)])
  game.finish(_ => none)
  game.press(down.repeat(fault - 1))
  expect ui.highlighted_text(game.frame())
    .lines()
    .has("beat {"{beat}".pad_start(2)}  Lurch to {words}")
}

// Each lurch has to give its lowest percentage, and count just those who sang less than is written
// in the first tick that had it. This reads back the numbers, whatever the words between them.
fn expect_lurches_explained(recording: Recording) {
  for incident in recording.incidents {
    if incident.fault != :lurch { continue }
    var lowest = 100, below = List<Voice>()
    for sample in recording.samples[incident.start..incident.end] {
      percent = 100 * sample.voices.sum(voice => Int(voice.volume())) / (12 * sample.chord.level)
      if percent >= lowest { continue }
      lowest = percent
      below = sample.voices.filter(voice => voice.volume() < sample.chord.level)
    }

    away = below.count(voice => voice is :breathed | :gasped)
    counts = [away, below.size - away].filter(count => count > 0)
    numbers =
      describe(incident, recording).words().filter_map(word => word.trim_suffix("%").to_int())
    expect not counts.is_empty() and numbers == [lowest] + counts
  }
}

test "any lurch counts everyone who sang less than is written, and nobody else" (
  ticks: List<(Level, [Voice; 12])>,
) {
  var recording = Recording.new()
  for (level, voices) in ticks {
    recording.add(Sample { chord: Chord { notes, level }, voices })
  }

  expect_lurches_explained(recording)
}

// Each cue has the ticks to wait before it.
test "every lurch of a real performance gives its cause" (piece: Piece, cues: List<(u8, Seat)>) {
  var performance = Performance.new(piece.score())
  for (wait, seat) in cues {
    for _ in 0..min(Int(wait), performance.score.length() - performance.now()) {
      performance.advance()
    }

    performance.cue(:breathe(seat))
  }

  while not performance.is_over() { performance.advance() }
  expect_lurches_explained(performance.recording)
}
