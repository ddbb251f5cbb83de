fn Singer.voices(edit self, ticks: Size, level: Level, share: Size = 0) -> List<Voice> {
  var voices = List<Voice>()
  for _ in 0..ticks { voices.push(@advance(level, share)) }
  voices
}

fn efforts(ticks: Size, level: Level, share: Size) -> List<Effort> {
  var singer = Singer.new(1000)
  singer.voices(ticks, level, share).map(voice => voice.volume())
}

test "a breath is silent for twelve ticks, and fills the lungs" {
  var singer = Singer.new(1000)
  _ = singer.voices(70, 10)
  expect singer.air == 300
  singer.cue()
  expect singer.voices(12, 10).all(voice => voice == :breathed)
  expect singer.air == 1000 and singer.is_singing()
}

test "a second cue doesn't make a breath longer" {
  var singer = Singer.new(1000)
  singer.cue()
  _ = singer.voices(11, 10)
  singer.cue()
  expect singer.voices(2, 10) == [:breathed, :sang(10)]
}

test "a singer who is brought in sings at once, with the air that they have so far" {
  ticks = each(0..12)
  var singer = Singer { capacity: 1000, air: 400 }
  singer.cue()
  _ = singer.voices(ticks, 10)
  singer.bring_in()
  expect singer.air == 400 + 50 * ticks and singer.advance(10, 0) == :sang(10)
}

test "the last of the air is sung, and then the singer gasps" {
  var singer = Singer { capacity: 1000, air: 13 }
  expect singer.voices(3, 10) == [:sang(10), :sang(3), :gasped]
}

test "a gasp takes twice as long as a breath and half fills the lungs, whatever is cued" {
  var singer = Singer { capacity: 1000, air: 10 }
  _ = singer.advance(10, 0)
  for _ in 0..24 {
    singer.bring_in()
    singer.cue()
    expect singer.advance(10, 0) == :gasped
  }

  expect singer.air == 500 and singer.is_singing()
}

test "a cue with one unit left is in time" {
  var singer = Singer { capacity: 1000, air: 1 }
  singer.cue()
  expect singer.advance(10, 0) == :breathed
}

test "being brought in with one unit left doesn't put off the gasp" {
  var singer = Singer { capacity: 1000, air: 1 }
  singer.cue()
  singer.bring_in()
  expect singer.voices(2, 10) == [:sang(1), :gasped]
}

test "covering builds up to the share, to double the level or to the voice's limit" {
  expect efforts(5, level: 6, share: 3) == [7, 8, 9, 9, 9]
  expect efforts(6, level: 4, share: 8) == [5, 6, 7, 8, 8, 8]
  expect efforts(8, level: 14, share: 7) == [15, 16, 17, 18, 19, 20, 20, 20]
}

test "covering stops as soon as the gap closes" {
  var singer = Singer.new(1000)
  _ = singer.voices(5, 8, share: 4)
  expect singer.advance(8, 0) == :sang(8)
}

test "cover starts from nothing for a singer who is brought in, and carries on for one who stayed" {
  (is_cued, effort) = each((true, 9), (false, 12))
  var singer = Singer.new(1000)
  _ = singer.voices(5, 8, share: 4)
  if is_cued { singer.cue() }
  singer.bring_in()
  expect singer.advance(8, 4) == :sang(effort)
}
