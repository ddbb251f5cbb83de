import ./chord { Chord }
import ./fault { Fault }
import ./game { Game }
import ./repertoire { Piece }

const notes: [Pitch; 12] = [:c5, :c5, :c5, :e4, :e4, :e4, :e4, :e4, :e4, :e4, :e4, :c3]

// Describes each incident of the fault. A tick has a letter for each singer: b if they breathed, g
// if they gasped, and a dot if they sang what's written.
fn descriptions(fault: Fault, ticks: [Str]) -> List<Text> {
  var recording = Recording.new()
  for tick in ticks {
    var voices = [Voice.sang(8); 12]
    for seat in seats {
      if tick[seat] == 'b' { voices[seat] = :breathed }
      if tick[seat] == 'g' { voices[seat] = :gasped }
    }

    recording.add(Sample { chord: Chord { notes, level: 8 }, voices })
  }

  recording.incidents
    .filter(incident => incident.fault == fault)
    .map(incident => describe(incident, recording))
}

test "only those who were away from that note, at that time, are named" {
  ticks = [
    "g..b.......g", "............", ".bb.g......b", "............", ".g..........", ".gb.........",
  ]
  expect descriptions(:scramble(:c5), ticks) == [
    "Scramble on C5: Ada gasped",
    "Scramble on C5: Bea, Cleo breathed",
    "Scramble on C5: Bea gasped; Cleo breathed",
  ]
  expect descriptions(:hole(:c3), ticks) == ["Hole in C3: Lev gasped", "Hole in C3: Lev breathed"]
}

test "more than three singers are counted, and not named" {
  expect descriptions(:scramble(:e4), ["...gggbbbb.."])
    == ["Scramble on E4: Dara, Esme, Fay gasped; 4 singers breathed"]
}

test "a lurch is described at its worst" {
  expect descriptions(:lurch, ["b..b........", "b..bg.......", "...bg......."])
    == ["Lurch to 75% volume, with 3 singers away"]
}

// Sings up to this tick, or to the end, with these keys at one tick and no other cues.
fn sung(piece: Piece, keys: Str, at: Size, until: Size) -> Game {
  var game = Game.singing(piece)
  game.skip(at, _ => none)
  game.press(keys)
  game.skip(until - at, _ => none)
  game
}

test "a lurch with nobody away is put down to those who ran out of air" {
  words = "Lurch to 83% volume, with 3 singers short of air"
  var game = sung(:thin_air, "2", at: 110, until: 184)
  expect game.screen().lines()[22].trim() == words
  game.finish(_ => none)
  expect game.row_with("▼ beat 19").trim() == "▼ beat 19  {words}"
}
