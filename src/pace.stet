// How fast an editor works, measured on their latest tasks of one kind.
part proofs/pace

import server/store
import ./story { WordCount }

const samples_kept = 10

// A reading has a unit for each word, and a headline is one unit.
pub type Units = WordCount

data Sample { units: Units, took: Duration } where took >= 1s

pub type Pace { samples: List<Sample> } where not samples.is_empty()
  claim @samples.size <= 10

pub Pace is store.Row

// What an estimate has to be: these units at the samples' overall pace, rounded up to a second.
pub spec fn Pace.seconds_for(self, units: Int) -> Int {
  micros_taken = @samples.sum(sample => sample.took.micros())
  units_done = @samples.sum(sample => sample.units)
  (micros_taken * units).ceil_div(units_done * 1_000_000)
}

// Whether these samples took longer for each unit than the others did.
spec fn are_slower(samples: [Sample], others: [Sample]) -> Bool {
  samples.sum(it => it.took.micros()) * others.sum(it => it.units)
    > others.sum(it => it.took.micros()) * samples.sum(it => it.units)
}

// The samples with one more measurement. Only the last ten are kept.
spec fn Pace.samples_with(self, units: Units, took: Duration) -> List<Sample> {
  (@samples + [Sample { units, took: max(took, 1s) }]).last_items(10)
}

pub spec fn Pace.follows(self, earlier: Pace, units: Units, took: Duration) -> Bool {
  @samples == earlier.samples_with(units, took)
}

pub spec fn Pace.would_be_slowed_by(self, units: Units, took: Duration) -> Bool {
  are_slower(@samples_with(units, took), @samples)
}

// A newcomer starts with one made-up sample. It steadies their first few measurements, and is
// dropped like any other.
pub fn Pace.new(units: Units, took: Duration) -> Pace { Pace { samples: [Sample { units, took }] } }

pub fn Pace.record(edit self, units: Units, took: Duration) {
  claim @follows(old self, units, took)

  // Nothing takes less than a second, even if the clock was set back meanwhile.
  @samples.push(Sample { units, took: max(took, 1s) })
  if @samples.size > samples_kept { _ = @samples.remove(0) }
}

pub fn Pace.is_slower_than(self, other: Pace) -> Bool {
  claim result == are_slower(@samples, other.samples)
  claim result or every n: Units { @seconds_for(n) <= other.seconds_for(n) } by {
    prove every n: Units {
      are_slower(@samples, other.samples) or @seconds_for(n) <= other.seconds_for(n)
    } by {
      estimates_follow_pace(self, other, n)
    }
  }

  (rate, other_rate) = (@rate(), other.rate())
  rate.micros * other_rate.units > other_rate.micros * rate.units
}

// The samples' totals. Long stories count for more than briefs, whose times are mostly noise.
// The time isn't a Duration, whose products are clamped, and would then give too short an estimate.
pub data Rate { units: Int, micros: i128 } where units >= 1 and micros >= 1

pub fn Pace.rate(self) -> Rate {
  claim result.units == @samples.sum(sample => sample.units)
  claim result.micros == @samples.sum(sample => sample.took.micros())

  var micros: i128 = 0
  for sample in @samples { micros += sample.took.micros() }

  Rate { units: @samples.sum(sample => sample.units), micros }
}

pub fn Rate.time_for(self, units: Units) -> Duration {
  spec exact = Int(@micros * units).ceil_div(@units * 1_000_000)
  claim result.micros() == min(exact * 1_000_000, 1 << 60)

  divisor = i128(@units) * 1_000_000
  seconds = (@micros * units + divisor - 1) / divisor
  Duration.from_seconds(Int.of(seconds) else Int.max_value())
}
