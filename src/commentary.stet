// Says in words what went wrong, and who was involved.
import ./choir { Sample, members }
import ./chord { Pitch, seats }
import ./recording { Incident, Recording }
import ./singer { Voice }

// More names than this wouldn't fit on a line.
const max_names = 3

pub fn describe(incident: Incident, recording: Recording) -> Text {
  samples = recording.samples[incident.start..incident.end]
  match incident.fault {
    :hole(note) => "Hole in {note.label()}: {absences(samples, note)}"
    :scramble(note) => "Scramble on {note.label()}: {absences(samples, note)}"
    :lurch => {
      worst = samples.min_by(percent_sung) else panic("an incident lasts at least a tick")
      away = worst.voices.count(voice => voice is not :sang(_))
      "Lurch to {percent_sung(worst)}% volume, with {away.with_noun("singer", "singers")} away"
    }
  }
}

fn percent_sung(sample: Sample) -> Int { 100 * sample.volume() / sample.chord.volume() }

fn absences(samples: [Sample], note: Pitch) -> Text {
  var phrases = List<Text>()
  if who(samples, note, :gasped) is some(names) { phrases.push("{names} gasped") }
  if who(samples, note, :breathed) is some(names) { phrases.push("{names} breathed") }
  phrases.join("; ")
}

fn who(samples: [Sample], note: Pitch, voice: Voice) -> Text? {
  found = seats.filter(
    seat => samples.any(sample => sample.chord.notes[seat] == note and sample.voices[seat] == voice)
  )
  if found.is_empty() { return none }
  if found.size > max_names { return "{found.size} singers" }
  found.map(seat => members[seat].name).join(", ")
}
