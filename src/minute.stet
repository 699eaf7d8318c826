// The minute of the clock, which is all that a play records of its time.

// Whole minutes since the start of 1970, in UTC. The range covers every Moment.
pub type Minute = Int where -(1 << 40) <= it <= 1 << 40

pub fn minute_of(moment: Moment) -> Minute {
  claim result * 60_000_000 <= moment.micros() < (result + 1) * 60_000_000

  moment.micros().floor_div(60_000_000)
}

expect minute_of(Moment.from_ms(59_999)) == 0
expect minute_of(Moment.from_ms(60_000)) == 1
expect minute_of(Moment.from_ms(-1)) == -1
