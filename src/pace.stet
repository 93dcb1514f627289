// How fast an editor works, measured on their latest tasks of one kind.
import server/store
import ./story { WordCount }

const samples_kept = 10

// A reading has a unit for each word, and a headline is one unit.
pub type Units = WordCount

data Sample { units: Units, took: Duration } where took >= 1s

pub type Pace { samples: List<Sample> } where not samples.is_empty()
  claim @samples.size <= 10

pub Pace is store.Row

// What an estimate has to be: these units at the samples' overall pace, rounded up to a second.
pub spec fn Pace.seconds_for(self, units: Int) -> Int {
  micros_taken = @samples.sum(sample => sample.took.micros())
  units_done = @samples.sum(sample => sample.units)
  (micros_taken * units).ceil_div(units_done * 1_000_000)
}

// Whether these samples took longer for each unit than the others did.
spec fn are_slower(samples: [Sample], others: [Sample]) -> Bool {
  samples.sum(it => it.took.micros()) * others.sum(it => it.units)
    > others.sum(it => it.took.micros()) * samples.sum(it => it.units)
}

// Whether this is the earlier pace with one more measurement. Only the last ten are kept. But if
// the task was on time and that would be slower, it's just the earlier pace.
pub spec fn Pace.follows(self, earlier: Pace, units: Units, took: Duration, on_time: Bool) -> Bool {
  measured = (earlier.samples + [Sample { units, took: max(took, 1s) }]).last_items(10)
  if on_time and are_slower(measured, earlier.samples) {
    self == earlier
  } else {
    @samples == measured
  }
}

// A newcomer starts with one made-up sample. It steadies their first few measurements, and is
// dropped like any other.
pub fn Pace.new(units: Units, took: Duration) -> Pace { Pace { samples: [Sample { units, took }] } }

// A task that was `on_time` never slows the pace. It otherwise could, since its estimate was
// rounded up, and since it may push out a quicker sample.
pub fn Pace.record(edit self, units: Units, took: Duration, on_time: Bool = false) {
  claim @follows(old self, units, took, on_time)
  claim if on_time {
    every n: Units { @seconds_for(n) <= (old self).seconds_for(n) }
  }

  // Nothing takes less than a second, even if the clock was set back meanwhile.
  var measured = copy self
  measured.samples.push(Sample { units, took: max(took, 1s) })
  if measured.samples.size > samples_kept { _ = measured.samples.remove(0) }
  if not (on_time and measured.rate().is_slower_than(@rate())) { self = measured }

  prove every n: Units {
    if on_time { @seconds_for(n) <= (old self).seconds_for(n) }
  } by {
    estimates_follow_pace(self, old self, n)
  }
}

proof fn estimates_follow_pace(pace: Pace, other: Pace, n: Units) {
  claim are_slower(pace.samples, other.samples) or pace.seconds_for(n) <= other.seconds_for(n)

  (micros, units) = (pace.samples.sum(it => it.took.micros()), pace.samples.sum(it => it.units))
  (other_micros, other_units) =
    (other.samples.sum(it => it.took.micros()), other.samples.sum(it => it.units))
  rounding_keeps_order(micros, units, other_micros, other_units, n)
}

proof fn rounding_keeps_order(a: Int, b: Int, c: Int, d: Int, n: Int) {
  require b >= 1 and d >= 1 and n >= 1
  claim if a * d <= c * b {
    (a * n).ceil_div(b * 1_000_000) <= (c * n).ceil_div(d * 1_000_000)
  }

  if a * d <= c * b {
    seconds = (c * n).ceil_div(d * 1_000_000)
    prove c * n <= seconds * d * 1_000_000
  }
}

// The samples' totals. Long stories count for more than briefs, whose times are mostly noise.
// The time isn't a Duration, whose products are clamped, and would then give too short an estimate.
pub data Rate { units: Int, micros: i128 } where units >= 1 and micros >= 1

pub fn Pace.rate(self) -> Rate {
  claim result.units == @samples.sum(sample => sample.units)
  claim result.micros == @samples.sum(sample => sample.took.micros())

  var micros: i128 = 0
  for sample in @samples { micros += sample.took.micros() }

  Rate { units: @samples.sum(sample => sample.units), micros }
}

fn Rate.is_slower_than(self, other: Rate) -> Bool { @micros * other.units > other.micros * @units }

pub fn Rate.time_for(self, units: Units) -> Duration {
  spec exact = Int(@micros * units).ceil_div(@units * 1_000_000)
  claim result.micros() == min(exact * 1_000_000, 1 << 60)

  divisor = i128(@units) * 1_000_000
  seconds = (@micros * units + divisor - 1) / divisor
  Duration.from_seconds(Int.of(seconds) else Int.max_value())
}
