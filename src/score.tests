const unison = [Pitch.c4; 12]
const fifth: [Pitch; 12] = [:g4, :g4, :g4, :g4, :g4, :g4, :c4, :c4, :c4, :c4, :c4, :c4]

fn one_beat(to: Dynamic, notes: [Pitch; 12] = unison) -> Passage { Passage { beats: 1, to, notes } }

fn levels(passages: [Passage]) -> List<Level> {
  Score.new(passages).chords.map(chord => chord.level)
}

test "the first passage is steady, and a swell rises evenly" {
  found = levels([one_beat(:p), one_beat(:mf)])
  expect found[..10] == [6; 10]
  expect found[10..] == [6, 6, 7, 7, 8, 8, 9, 9, 10, 10]
}

test "a swell or a hush reaches its goal without a jump" {
  (from, to) = (each(Dynamic.all), each(Dynamic.all))
  found = levels([one_beat(from), Passage { beats: 2, to, notes: unison }])
  expect found.size == 30 and found[29] == to.level
  for tick in 1..30 { expect (found[tick] - found[tick - 1]).abs() <= 1 }
}

test "the notes change on the first tick of a passage" {
  score = Score.new([one_beat(:p), one_beat(:p, fifth)])
  expect score.chords[9].notes == unison and score.chords[10].notes == fifth
}

test "swells, hushes and divisions are marked where they begin" {
  score = Score.new([one_beat(:p), one_beat(:f, fifth), one_beat(:f, fifth), one_beat(:pp)])
  expect score.markings == [
    Marking { tick: 10, text: "divide, swell to f" },
    Marking { tick: 30, text: "join, hush to pp" },
  ]
}

test "singing costs from 4 units a tick at pp to 14 at ff" {
  expect Dynamic.all.map(dynamic => levels([one_beat(dynamic)])[0]) == [4, 6, 8, 10, 12, 14]
}

test "even the smallest swell or hush is marked" {
  score = Score.new([one_beat(:p), one_beat(:mp), one_beat(:p)])
  expect score.markings.map(marking => marking.text) == ["swell to mp", "hush to p"]
}

// A few notes are enough for every way that a section can divide, and make sharing likely.
type Part = Int where 0 <= it <= 3

fn voicing(parts: [Part; 12]) -> [Pitch; 12] {
  var notes = unison
  for seat, part in parts.sorted() { notes[seat] = Pitch.all[20 - part] }
  notes
}

test "every division of a section is marked, and no marking is made up" (
  first: [Part; 12],
  second: [Part; 12],
) {
  (before, after) = (voicing(first), voicing(second))
  var singers_part = false, section_parts = false, singers_meet = false
  for a in 0..12 {
    for b in 0..a {
      if before[a] != before[b] and after[a] == after[b] { singers_meet = true }
      if before[a] == before[b] and after[a] != after[b] {
        singers_part = true
        if a / 3 == b / 3 { section_parts = true }
      }
    }
  }

  score = Score.new([one_beat(:p, before), one_beat(:p, after)])
  words = score.markings.map(marking => marking.text)
  if section_parts { expect words == ["divide"] }
  expect words.is_empty()
    or (words == ["divide"] and singers_part)
    or (words == ["join"] and singers_meet)
}
