// All that has been sung, and where it went wrong.
import ./choir { Sample }
import ./fault { Fault, Kind, faults_in }

// A fault that lasted from tick `start` until just before tick `end`.
pub data Incident { fault: Fault, start: Size, end: Size }

pub fn Incident.overlaps(self, start: Size, end: Size) -> Bool {
  max(@start, start) < min(@end, end)
}

spec fn is_marked(incidents: [Incident], fault: Fault, tick: Int) -> Bool {
  any incident in incidents {
    incident.fault == fault and incident.start <= tick < incident.end
  }
}

// No incident is empty, and those of one fault have a tick between them.
spec fn counts_each_once(incidents: [Incident]) -> Bool {
  every at, incident in incidents {
    incident.start < incident.end and every earlier in 0..at {
      incidents[earlier].fault != incident.fault or incidents[earlier].end < incident.start
    }
  }
}

// There's a sample for each tick. The incidents are in the order that they began.
pub type Recording {
  pub readonly samples: List<Sample> = [],
  pub readonly incidents: List<Incident> = [],
}
  // Every fault is marked, and nothing else is.
  claim every tick: Int {
    every fault: Fault {
      is_marked(@incidents, fault, tick)
        == (0 <= tick < @samples.size and fault.is_in(@samples[tick]))
    }
  }

  claim counts_each_once(@incidents)
  claim every incident in @incidents { incident.end <= @samples.size }

pub fn Recording.new() -> Recording { Recording {} }

pub fn Recording.count(self, kind: Kind) -> Size {
  @incidents.count(incident => incident.fault.kind() == kind)
}

// Whether there was a fault of this kind at any tick from `start` to just before `end`.
pub fn Recording.has_between(self, kind: Kind, start: Size, end: Size) -> Bool {
  claim result == any tick in start..min(end, @samples.size) {
    any fault: Fault { fault.kind() == kind and fault.is_in(@samples[tick]) }
  }

  prove every incident in @incidents {
    if incident.overlaps(start, end) {
      is_marked(@incidents, incident.fault, max(incident.start, start))
    }
  }

  @incidents.any(incident => incident.fault.kind() == kind and incident.overlaps(start, end))
}

spec fn is_clean(sample: Sample) -> Bool {
  every fault: Fault { not fault.is_in(sample) }
}

// How much of the time was free of faults. This rounds down, so only a flawless recording gets 100.
pub fn Recording.percent_clean(self) -> Int {
  require @samples.size > 0
  claim result == 100 * @samples.count(sample => is_clean(sample)) / @samples.size
  claim (result == 100) == @incidents.is_empty()

  var clean = 0
  for tick in 0..@samples.size {
    invariant clean == @samples[..tick].count(sample => is_clean(sample))

    if not @incidents.any(incident => incident.overlaps(tick, tick + 1)) { clean += 1 }
  }

  prove if @incidents.first() is some(first) {
    is_marked(@incidents, first.fault, first.start) and not is_clean(@samples[first.start])
  }

  prove (clean == @samples.size) == @incidents.is_empty()
  100 * clean / @samples.size
}

pub fn Recording.add(edit self, sample: Sample) {
  claim @samples == old @samples + [sample]

  mark_all(edit @incidents, faults_in(sample), @samples.size)
  @samples.push(sample)
}

fn mark_all(edit incidents: List<Incident>, faults: [Fault], now: Size) {
  proved require counts_each_once(incidents) and every incident in incidents { incident.end <= now }
  proved require every at, fault in faults { not faults[..at].has(fault) }
  claim counts_each_once(incidents) and every incident in incidents { incident.end <= now + 1 }
  claim every tick: Int {
    every other: Fault {
      is_marked(incidents, other, tick)
        == (is_marked(old incidents, other, tick) or (tick == now and faults.has(other)))
    }
  }

  for fault in faults { mark(edit incidents, fault, now) }
}

// A fault that carries on from the last tick is part of the same incident.
fn mark(edit incidents: List<Incident>, fault: Fault, now: Size) {
  proved require counts_each_once(incidents)
    and every incident in incidents { incident.end <= now + 1 }
  proved require not is_marked(incidents, fault, now)
  claim counts_each_once(incidents) and every incident in incidents { incident.end <= now + 1 }
  claim every tick: Int {
    every other: Fault {
      is_marked(incidents, other, tick)
        == (is_marked(old incidents, other, tick) or (tick == now and other == fault))
    }
  }

  ongoing = incidents.find_last_where(
    incident => incident.fault == fault and incident.start < incident.end == now
  )
  if ongoing is some(at) {
    incidents[at].end = now + 1
  } else {
    incidents.push(Incident { fault, start: now, end: now + 1 })
  }
}
