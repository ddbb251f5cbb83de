// Says in words what went wrong, and who was involved.
import ./choir { Sample, members }
import ./chord { Pitch, seats }
import ./fault { Fault }
import ./recording { Incident, Recording }
import ./singer { Voice }

// More names than this wouldn't fit on a line.
const max_names = 3

pub fn describe(incident: Incident, recording: Recording) -> Text {
  samples = recording.samples[incident.start..incident.end]
  match incident.fault {
    :hole(note) => "Hole in {note.label()}: {absences(samples, note)}"
    :scramble(note) => "Scramble on {note.label()}: {absences(samples, note)}"
    :lurch => {
      worst = samples.min_by(percent_sung) else panic("an incident lasts at least a tick")
      "Lurch to {percent_sung(worst)}% volume, with {shortfall_in(worst).words()}"
    }
  }
}

fn percent_sung(sample: Sample) -> Int { 100 * sample.volume() / sample.chord.volume() }

// How many sang less than is written in one tick, and why.
data Shortfall { away: Size, short_of_air: Size }

fn shortfall_in(sample: Sample) -> Shortfall {
  spec counted = result.away + result.short_of_air
  claim counted == sample.voices.count(voice => voice.volume() < sample.chord.level)
  claim result.away == sample.voices.count(voice => voice is :breathed | :gasped)

  // A lurch is never left without a cause.
  claim if Fault.lurch.is_in(sample) { counted > 0 }

  Shortfall {
    away: sample.voices.count(voice => voice is not :sang(_)),
    short_of_air: sample.voices.count(
      voice => voice is :sang(effort) and effort < sample.chord.level
    ),
  }
}

fn Shortfall.words(self) -> Text {
  if @away == 0 { return "{@short_of_air.with_noun("singer")} short of air" }
  away = "{@away.with_noun("singer")} away"
  if @short_of_air == 0 { away } else { "{away} and {@short_of_air} short of air" }
}

fn absences(samples: [Sample], note: Pitch) -> Text {
  var phrases = List<Text>()
  if who(samples, note, :gasped) is some(names) { phrases.push("{names} gasped") }
  if who(samples, note, :breathed) is some(names) { phrases.push("{names} breathed") }
  phrases.join("; ")
}

fn who(samples: [Sample], note: Pitch, voice: Voice) -> Text? {
  found = seats.filter(
    seat => samples.any(sample => sample.chord.notes[seat] == note and sample.voices[seat] == voice)
  )
  if found.is_empty() { return none }
  if found.size > max_names { return "{found.size} singers" }
  found.map(seat => members[seat].name).join(", ")
}
