// What one host has heard about where machines are. It can be out of date, but never goes back.

import ./address { Generation, HostAddress, Machine, Version }
import ./directory { Location }

// A Location without its machine, which is the key. Smaller entries make for faster lookups.
type Entry { host: HostAddress?, generation: Generation, version: Version }

// A removed machine keeps its entry, or a late message could bring it back.
pub type LocationCache { entries: Map<Machine, Entry> }
  claim every pub method { only_advanced(old self, self) }

pub fn LocationCache.new() -> LocationCache { LocationCache { entries: Map() } }

pub fn LocationCache.get(self, machine: Machine) -> Location? {
  entry = try @entries.get(machine)
  Location { machine, host: entry.host, generation: entry.generation, version: entry.version }
}

// Keeps a location if it's newer than the one that's known, and returns whether it was.
pub fn LocationCache.learn(edit self, location: Location) -> ignorable Bool {
  spec known = (old self).get(location.machine)

  claim result == not (known is some(held) and held.version >= location.version)
  claim @get(location.machine) == if result { some(location) } else { known }
  claim every other: Machine {
    other == location.machine or @get(other) == (old self).get(other)
  }

  if @entries.get(location.machine) is some(entry) and entry.version >= location.version {
    return false
  }

  @entries[location.machine] = Entry {
    host: location.host,
    generation: location.generation,
    version: location.version,
  }

  true
}

// Whether each location that was known is still there, or has been replaced by a newer one.
pub spec fn only_advanced(before: LocationCache, after: LocationCache) -> Bool {
  every machine: Machine {
    if before.get(machine) is some(was) {
      after.get(machine) is some(now) and (now == was or now.version > was.version)
    }
  }
}
