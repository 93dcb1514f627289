// Lemmas for the proof that a pace that's no slower gives no longer estimates.
part of pace

proof fn estimates_follow_pace(pace: Pace, other: Pace, n: Units) {
  claim are_slower(pace.samples, other.samples) or pace.seconds_for(n) <= other.seconds_for(n)

  (micros, units) = (pace.samples.sum(it => it.took.micros()), pace.samples.sum(it => it.units))
  (other_micros, other_units) =
    (other.samples.sum(it => it.took.micros()), other.samples.sum(it => it.units))
  rounding_keeps_order(micros, units, other_micros, other_units, n)
}

proof fn rounding_keeps_order(a: Int, b: Int, c: Int, d: Int, n: Int) {
  require b >= 1 and d >= 1 and n >= 1
  claim if a * d <= c * b {
    (a * n).ceil_div(b * 1_000_000) <= (c * n).ceil_div(d * 1_000_000)
  }

  if a * d <= c * b {
    seconds = (c * n).ceil_div(d * 1_000_000)
    prove c * n <= seconds * d * 1_000_000
  }
}
