// Which of one host's broadcasts a machine has heard, by their serial numbers, which start at 1.
//
// It keeps the newest number and the gaps below it. Unlike a bitmap of the last few numbers, that
// accepts a broadcast however many others overtook it, and takes no more room while they're in
// order.

// The numbers from first to last haven't been heard.
type Gap { first: u64, last: u64 }

pub type Heard { newest: u64, gaps: List<Gap> }
  claim every gap in @gaps { gap.first <= gap.last < @newest }
  claim every i in 0..@gaps.size {
    every j in 0..i { @gaps[j].last < @gaps[i].first }
  }

pub fn Heard.new() -> Heard {
  claim every serial: u64 { result.awaits(serial) == (serial > 0) }

  Heard { newest: 0, gaps: [] }
}

// Marks a broadcast as heard, and returns whether it's new. A broadcast that was lost leaves its
// gap for good, so beyond max_gaps the oldest gap is given up, and counts as heard.
pub fn Heard.admit(edit self, serial: u64, max_gaps: Size) -> Bool {
  claim result == (old self).awaits(serial)
  claim not @awaits(serial)
  claim result or identical(self, old self)
  claim every other: u64 {
    if @awaits(other) { (old self).awaits(other) }
  }

  // No other broadcast is given up while there's room for another gap.
  claim if (old self).gap_count() < max_gaps {
    every other: u64 {
      other == serial or @awaits(other) == (old self).awaits(other)
    }
  }

  // A broadcast opens at most one gap, and only if it has overtaken the one before it.
  spec overtook = serial > 0 and (old self).awaits(serial - 1)
  claim @gap_count() <= (old self).gap_count() + Int(overtook)
  claim @gap_count() <= max((old self).gap_count(), max_gaps)

  if serial > @newest {
    if serial - @newest > 1 { @gaps.push(Gap { first: @newest + 1, last: serial - 1 }) }
    @newest = serial
  } else {
    at = @gaps.find_last_where(gap => gap.first <= serial) else return false
    if serial > @gaps[at].last { return false }
    Gap { first, last } = @gaps.remove(at)
    if serial < last { @gaps.insert(at, Gap { first: serial + 1, last }) }
    if first < serial { @gaps.insert(at, Gap { first, last: serial - 1 }) }
  }

  if @gaps.size > max_gaps { @gaps.remove(0) }
  true
}

pub spec fn Heard.awaits(self, serial: u64) -> Bool {
  serial > @newest or any gap in @gaps { gap.first <= serial <= gap.last }
}

pub spec fn Heard.gap_count(self) -> Int { @gaps.size }
