// The pieces, from the easiest to the hardest. Each brings in one new difficulty.
import ./chord { Pitch, singer_count }
import ./score { Dynamic, Passage, Score }

pub table Piece | title: Str          | hint: Str {
  first_breath  | "First Breath"      | "Three to a note. Keep going round 1 q a z 2 w s x 3 e d c, one key a second."
  tides         | "Tides"             | "Loud singing drains air fast. Fill everyone up before each swell."
  parting_ways  | "Parting Ways"      | "The sections split into pairs. Look at who shares a note."
  thin_air      | "Thin Air"          | "Nobody can cover a solo, so fill the soloist just before it."
  endless_chord | "The Endless Chord" | "All of it, and one chord in which all twelve are alone."
}

pub fn Piece.score(self) -> Score {
  Score.new(match self {
    :first_breath => first_breath
    :tides => tides
    :parting_ways => parting_ways
    :thin_air => thin_air
    :endless_chord => endless_chord
  })
}

fn hold(beats: Size, to: Dynamic, notes: [Pitch; singer_count]) -> Passage {
  Passage { beats, to, notes }
}

fn trios(soprano: Pitch, alto: Pitch, tenor: Pitch, bass: Pitch) -> [Pitch; singer_count] {
  [soprano, soprano, soprano, alto, alto, alto, tenor, tenor, tenor, bass, bass, bass]
}

fn pairs(a: Pitch, b: Pitch, c: Pitch, d: Pitch, e: Pitch, f: Pitch) -> [Pitch; singer_count] {
  [a, a, b, b, c, c, d, d, e, e, f, f]
}

const first_breath: List<Passage> = [
  hold(8, :pp, trios(:c5, :e4, :g3, :c3)),
  hold(8, :p, trios(:c5, :f4, :a3, :c3)),
  hold(6, :p, trios(:c5, :e4, :a3, :a2)),
  hold(6, :mp, trios(:b4, :d4, :g3, :g2)),
  hold(8, :pp, trios(:c5, :e4, :g3, :c3)),
]

const tides: List<Passage> = [
  hold(8, :p, trios(:a4, :e4, :c4, :a2)),
  hold(6, :mf, trios(:c5, :f4, :a3, :f2)),
  hold(6, :pp, trios(:c5, :e4, :g3, :c3)),
  hold(8, :f, trios(:d5, :f4, :a3, :d3)),
  hold(3, :f, trios(:e5, :g4, :b3, :e3)),
  hold(5, :pp, trios(:c5, :a4, :c4, :f3)),
  hold(8, :ff, trios(:d5, :g4, :b3, :g2)),
  hold(6, :p, trios(:e5, :a4, :c4, :a2)),
]

const parting_ways: List<Passage> = [
  hold(8, :p, trios(:a4, :f4, :a3, :d3)),
  hold(8, :p, pairs(:d5, :a4, :f4, :c4, :a3, :d3)),
  hold(6, :mp, trios(:b4, :g4, :d4, :g2)),
  hold(8, :mf, pairs(:e5, :b4, :g4, :d4, :g3, :c3)),
  hold(6, :mf, pairs(:e5, :c5, :a4, :c4, :f3, :f2)),
  hold(6, :p, [:b4, :b4, :b4, :b4, :d4, :d4, :d4, :d4, :g3, :g3, :g3, :g3]),
  hold(8, :mf, pairs(:e5, :c5, :g4, :e4, :a3, :a2)),
  hold(6, :pp, pairs(:d5, :a4, :f4, :e4, :a3, :d3)),
]

const thin_air: List<Passage> = [
  hold(10, :p, trios(:b4, :g4, :b3, :e3)),
  hold(8, :p, [:e5, :b4, :b4, :g4, :g4, :g4, :b3, :b3, :b3, :e3, :e3, :e3]),
  hold(6, :mp, trios(:c5, :a4, :c4, :f3)),
  hold(8, :mp, [:c5, :c5, :c5, :a4, :a4, :a4, :e4, :c4, :c4, :f3, :f3, :f2]),
  hold(6, :mp, trios(:d5, :g4, :b3, :g2)),
  hold(8, :mf, [:a5, :f5, :d5, :d5, :a4, :a4, :d4, :d4, :d4, :d3, :d3, :d3]),
  hold(6, :p, trios(:c5, :f4, :a3, :f3)),
  hold(8, :pp, [:e5, :b4, :b4, :g4, :g4, :e4, :b3, :g3, :g3, :e3, :e3, :e2]),
]

const endless_chord: List<Passage> = [
  hold(8, :p, [Pitch.c4; singer_count]),
  hold(8, :mp, trios(:g4, :e4, :c4, :c3)),
  hold(8, :mf, pairs(:c5, :a4, :e4, :c4, :e3, :a2)),
  hold(8, :p, [:g5, :c5, :c5, :a4, :a4, :f4, :c4, :c4, :a3, :a3, :f2, :f2]),
  hold(8, :p, trios(:d5, :g4, :b3, :g2)),
  hold(8, :pp, [:g5, :e5, :d5, :b4, :a4, :g4, :e4, :c4, :a3, :f3, :c3, :f2]),
  hold(8, :mp, pairs(:e5, :c5, :g4, :c4, :g3, :e3)),
  hold(8, :ff, trios(:f5, :a4, :c4, :d3)),
  hold(3, :ff, trios(:g5, :b4, :d4, :g2)),
  hold(5, :p, trios(:e5, :b4, :e4, :g2)),
  hold(8, :mp, [:a5, :e5, :e5, :c5, :c5, :e4, :e4, :c4, :c4, :e3, :e3, :a2]),
  hold(6, :p, pairs(:d5, :a4, :f4, :c4, :g3, :g2)),
  hold(6, :pp, [Pitch.c4; singer_count]),
]
