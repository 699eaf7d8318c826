// The latest play of each artist, or of each song, on each station. A key is held once, however
// many stations have played it.
//
// The engine undoes a command that takes a large part of the memory limit at once, and then refuses
// takes until a restart. So the keys are spread over several maps, which grow in small steps.
import bytes { Bytes }
import xxh
import ./cards { ArtistKey, SongKey }
import ./minute { Minute }

const shard_count = 8
const smallest_growth_step = 16  // In keys.

pub trait Hashed: Key + Copy + Owned { hash(self) -> u64 }

pub ArtistKey is Hashed {
  fn hash(self) -> u64 { xxh.xxh64(Text(self), 0) }
}

pub SongKey is Hashed {
  fn hash(self) -> u64 { xxh.xxh64(Text(@title), @artist.hash()) }
}

// Stations are numbered from 0, in the order they were first named.
pub type StationNumber = u16

pub data Play { station: StationNumber, minute: Minute }

pub Play is Bytes

pub type PlayTable<K: Hashed> { shards: [Map<K, Airings>; shard_count] }

pub fn PlayTable.new<K: Hashed>() -> PlayTable<K> {
  claim every key: K {
    every station: StationNumber { result.played_at(key, station) is none }
  }

  PlayTable { shards: [Map<K, Airings>(); shard_count] }
}

pub spec fn later(a: Minute?, b: Minute?) -> Minute? {
  if a is some(x) and b is some(y) { max(x, y) } else { a else b }
}

pub spec fn latest_in(plays: [Play], station: StationNumber) -> Minute? {
  claim every play in plays {
    play.station != station or later(result, play.minute) == result
  }

  claim if result is some(minute) { plays.has(Play { station, minute }) }

  last = plays.last() else return none
  earlier = latest_in(plays[..plays.size - 1], station)
  if last.station == station { later(earlier, last.minute) } else { earlier }
}

fn shard_of<K: Hashed>(key: K) -> Size { Int(key.hash() % shard_count) }

// The minute of the station's latest play of the key. Claims use this, and code uses the next.
// Other modules' proofs are quicker for not seeing inside it.
pub spec fn PlayTable.played_at<K: Hashed>(self, key: K, station: StationNumber) -> Minute? {
  opaque
  if @shards[shard_of(key)].get(key) is some(airings) { airings.minute_on(station) } else { none }
}

pub fn PlayTable.find_played_at<K: Hashed>(self, key: K, station: StationNumber) -> Minute? {
  claim result == @played_at(key, station)
  claim never panics

  (try @shards[shard_of(key)].get(key)).minute_on(station)
}

// Each station's latest play of the key.
pub fn PlayTable.plays_of<K: Hashed>(self, key: K) -> List<Play> {
  claim every station: StationNumber { latest_in(result, station) == @played_at(key, station) }

  @shards[shard_of(key)].get(key)?.plays() else []
}

pub fn PlayTable.each_key<K: Hashed>(self, visit: fn(K, take List<Play>)) {
  for shard in @shards {
    for key, airings in shard { visit(key, airings.plays()) }
  }
}

pub spec fn has_recorded<K: Hashed>(
  before: PlayTable<K>,
  after: PlayTable<K>,
  key: K,
  plays: [Play],
) -> Bool {
  every each: K, station: StationNumber {
    was = before.played_at(each, station)
    after.played_at(each, station)
      == if each == key { later(was, latest_in(plays, station)) } else { was }
  }
}

// An edit or a snapshot can bring two plays under one key, so this keeps the later.
pub fn PlayTable.record<K: Hashed>(edit self, key: K, plays: [Play]) {
  claim has_recorded(old self, self, key, plays)

  first = plays.first() else return
  edit shard = @shards[shard_of(key)]
  if not shard.has(key) { make_room(edit shard) }
  shard.get_or_insert(key, :one(first.station, first.minute)).record_all(plays)
}

// Makes room for one more key. A Map would double, so keys that each have one play could take twice
// the memory that earlier builds needed for them, and their data wouldn't open. So a full shard's
// entries are moved to a new Map that's just one step larger.
fn make_room<K: Hashed>(edit shard: Map<K, Airings>) {
  claim every key: K { shard.get(key) == (old shard).get(key) }

  // A Map doesn't say how much room it has, but a shard only ever grows to a multiple of its step.
  step = growth_step(shard.size)
  has_room = shard.size % step != 0
  if has_room { return }

  entries = replace(edit shard, Map()).into_list()
  spec moved = entries
  shard.reserve(entries.size + step)
  for done, (key, airings) in take entries {
    invariant every entry in moved[..done] { shard.get(entry.0) == entry.1 }
    invariant every each, value in shard { (old shard).get(each) == value }

    shard.put(key, airings)
  }
}

// How many keys a full shard grows by. It's the largest power of two that's at most an eighth of
// its size, so a shard has room for 16, 32, 48 … 256 keys, then for 288, 320 … 512, then 576, and
// so on.
fn growth_step(size: Size) -> Size {
  var step = smallest_growth_step
  while 2 * step <= size / 8 { step *= 2 }
  step
}

pub fn PlayTable.forget<K: Hashed>(edit self, key: K, station: StationNumber) {
  claim @played_at(key, station) is none
  claim every other: K, number: StationNumber {
    (other == key and number == station)
      or @played_at(other, number) == (old self).played_at(other, number)
  }

  others = @plays_of(key).filter(play => play.station != station)
  @remove(key)
  @record(key, others)
}

fn PlayTable.remove<K: Hashed>(edit self, key: K) {
  claim every each: K, station: StationNumber {
    @played_at(each, station)
      == if each == key { none } else { (old self).played_at(each, station) }
  }

  edit shard = @shards[shard_of(key)]
  shard.swap_remove(key)
  give_back_room(edit shard)
}

// A Map keeps its room as it empties, and loading an earlier build's data can fill a table of plays
// with no title and then empty it. Shrinking takes a pass over the shard, so it's only done as the
// size comes down to each power of two, and to 0.
fn give_back_room<K: Hashed>(edit shard: Map<K, Airings>) {
  if shard.is_empty() or shard.size.is_power_of_two() { shard.shrink_to_fit() }
}

// One key's plays. A list would make a key that only one station has played cost half as much
// again.
type Airings = one(station: StationNumber, minute: Minute) | several(Box<ByStation>)

type ByStation { plays: List<Play> }
  claim every j in 0..@plays.size {
    every i in 0..j { @plays[i].station < @plays[j].station }
  }

fn Airings.minute_on(self, station: StationNumber) -> Minute? {
  match self {
    :one(only, minute) => if only == station { minute } else { none }
    :several(list) => list.minute_on(station)
  }
}

fn Airings.plays(self) -> List<Play> {
  match self {
    :one(station, minute) => [Play { station, minute }]
    :several(list) => list.plays
  }
}

fn Airings.record_all(edit self, plays: [Play]) {
  claim every station: StationNumber {
    @minute_on(station) == later((old self).minute_on(station), latest_in(plays, station))
  }

  for play in plays { @record(play) }
}

fn Airings.record(edit self, play: Play) {
  claim @minute_on(play.station) == later((old self).minute_on(play.station), play.minute)
  claim every other: StationNumber {
    other == play.station or @minute_on(other) == (old self).minute_on(other)
  }

  match edit self {
    :one(station, minute) if station == play.station => minute = max(minute, play.minute)
    :one(station, minute) => {
      var list = ByStation { plays: [Play { station, minute }] }
      list.record(play)
      self = :several(Box.of(list))
    }
    :several(list) => list.record(play)
  }
}

// Where the station's play is, or would go.
fn ByStation.place_of(self, station: StationNumber) -> Size {
  @plays.partition_point(play => play.station < station)
}

fn ByStation.minute_on(self, station: StationNumber) -> Minute? {
  play = try @plays.get(@place_of(station))
  if play.station == station { play.minute } else { none }
}

fn ByStation.record(edit self, play: Play) {
  at = @place_of(play.station)
  if at < @plays.size and @plays[at].station == play.station {
    @plays[at].minute = max(@plays[at].minute, play.minute)
  } else {
    @plays.insert(at, play)
  }
}
