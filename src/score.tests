const unison = [Pitch.c4; 12]
const fifth: [Pitch; 12] = [:g4, :g4, :g4, :g4, :g4, :g4, :c4, :c4, :c4, :c4, :c4, :c4]

fn one_beat(to: Dynamic, notes: [Pitch; 12] = unison) -> Passage { Passage { beats: 1, to, notes } }

fn levels(passages: [Passage]) -> List<Level> {
  Score.new(passages).chords.map(chord => chord.level)
}

test "the first passage is steady, and a swell rises evenly" {
  found = levels([one_beat(:p), one_beat(:mf)])
  expect found[..10] == [6; 10]
  expect found[10..] == [6, 6, 7, 7, 8, 8, 9, 9, 10, 10]
}

test "a swell or a hush reaches its goal without a jump" {
  (from, to) = (each(Dynamic.all), each(Dynamic.all))
  found = levels([one_beat(from), Passage { beats: 2, to, notes: unison }])
  expect found.size == 30 and found[29] == to.level
  for tick in 1..30 { expect (found[tick] - found[tick - 1]).abs() <= 1 }
}

test "the notes change on the first tick of a passage" {
  score = Score.new([one_beat(:p), one_beat(:p, fifth)])
  expect score.chords[9].notes == unison and score.chords[10].notes == fifth
}

test "swells, hushes and divisions are marked where they begin" {
  score = Score.new([one_beat(:p), one_beat(:f, fifth), one_beat(:f, fifth), one_beat(:pp)])
  expect score.markings == [
    Marking { tick: 10, text: "divide, swell to f" },
    Marking { tick: 30, text: "join, hush to pp" },
  ]
}

test "singing costs from 4 units a tick at pp to 14 at ff" {
  expect Dynamic.all.map(dynamic => levels([one_beat(dynamic)])[0]) == [4, 6, 8, 10, 12, 14]
}

test "even the smallest swell or hush is marked" {
  score = Score.new([one_beat(:p), one_beat(:mp), one_beat(:p)])
  expect score.markings.map(marking => marking.text) == ["swell to mp", "hush to p"]
}
