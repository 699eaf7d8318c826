import ./cards { song_of }
import ./play_table { Play }

fn waterloo_at(minute: Minute) -> Plays {
  var plays = Plays()
  plays.record_song(song_of("ABBA", "Waterloo"), [Play { station: 0, minute }])
  plays
}

fn can_air_again(separation: Separation, played: Minute, now: Minute) -> Bool {
  Station(0, separation).can_air(waterloo_at(played), song_of("ABBA", "SOS"), 0, now)
}

test can_air_again {
  60, 100, 159                                   => false
  60, 100, 160                                   => true
  0, 100, 100                                    => true
  0, 100, 99                                     => false  // The clock was set back.
  9_223_372_036_854_775_807, -(1 << 40), 1 << 40 => false
}

fn has_rested(rest: Rest, played: Minute, now: Minute) -> Bool {
  Station(0, 0).can_air(waterloo_at(played), song_of("ABBA", "Waterloo"), rest, now)
}

test has_rested {
  180, 100, 279                                  => false
  180, 100, 280                                  => true
  0, 100, 100                                    => true
  0, 100, 99                                     => false
  9_223_372_036_854_775_807, -(1 << 40), 1 << 40 => false
}
