// How fast an editor works, measured on their latest tasks of one kind.
import server/store
import ./story { WordCount }

const samples_kept = 10

// A reading has a unit for each word, and a headline is one unit.
pub type Units = WordCount

data Sample { units: Units, took: Duration } where took >= 1s

pub type Pace { samples: List<Sample> } where not samples.is_empty()
pub Pace is store.Row

// A newcomer starts with one made-up sample. It steadies their first few measurements, and is
// dropped like any other.
pub fn Pace.new(units: Units, took: Duration) -> Pace { Pace { samples: [Sample { units, took }] } }

pub fn Pace.record(edit self, units: Units, took: Duration) {
  // Nothing takes less than a second, even if the clock was set back meanwhile.
  @samples.push(Sample { units, took: max(took, 1s) })
  if @samples.size > samples_kept { _ = @samples.remove(0) }
}

// The samples' totals. Long stories count for more than briefs, whose times are mostly noise.
pub data Rate { units: Int, took: Duration } where units >= 1 and took >= 1s

pub fn Pace.rate(self) -> Rate {
  var took = 0s
  for sample in @samples { took += sample.took }

  Rate { units: @samples.sum(sample => sample.units), took }
}

pub fn Rate.time_for(self, units: Units) -> Duration { (@took * units / @units).round_up(1s) }
