// Which shadows at two neighboring sensors can be the same bag, and what it costs to say that they
// are. Here times are in milliseconds, and distances in millimeters.
import ./cheapest { joined_cost, match_cost }

// A longer shadow is a stuck beam, and a wider gap is an idle belt. Neither's size says anything
// about which bag it is, so they count as this much.
pub const longest_length = 100_000
pub const widest_gap = 5_000

pub type Length = Int where 0 <= it <= longest_length
pub type Gap = Int where 0 <= it <= widest_gap

// How far a bag can be from where its belt should have carried it, and still be recognized.
pub type Reach = Int where 0 <= it <= 1_000_000_000

// An event, as the aligner sees it. At the section's first sensor it's a departure, and at the
// second it's an arrival.
pub data Shadow {
  time: Int,      // when it left or arrived
  position: Int,  // the belt's odometer when its front is at the second sensor, or is due there
  length: Length,
  gap: Gap,  // the empty belt ahead of it
}

// A shadow, as claims describe it.
pub spec data PlainShadow { time: Int, position: Int, length: Int, gap: Int }

pub spec fn Shadow.plain(self) -> PlainShadow {
  PlainShadow { time: @time, position: @position, length: @length, gap: @gap }
}

pub spec fn PlainShadow.is_in_range(self) -> Bool {
  0 <= @time <= 1 << 60
    and -(1 << 60) <= @position <= 1 << 60
    and 0 <= @length <= longest_length
    and 0 <= @gap <= widest_gap
}

// What the aligner needs of one sensor's shadows: an order of time that's one of position too.
pub spec fn are_in_order(shadows: [PlainShadow]) -> Bool {
  (every i in 0..shadows.size { shadows[i].is_in_range() }) and every j in 0..shadows.size {
    every i in 0..j {
      shadows[i].time <= shadows[j].time and shadows[i].position <= shadows[j].position
    }
  }
}

// The ways to account for the next events, with how many of each sensor's they use.
pub table Move | departures: Size | arrivals: Size {
  pair         | 1                | 1
  merge        | 2                | 1
  split        | 1                | 2
  vanish       | 1                | 0
  appear       | 0                | 1
}

pub const unmatched_cost = 1000
pub const merge_or_split_cost = 500
pub const length_weight = 2

// A slip changes the gaps around one bag, and a stop that wasn't logged shifts a whole row of bags.
// So these errors count only up to a point, and leave the other measures to decide.
pub const gap_error_limit = 600
pub const gap_divisor = 2
pub const offset_limit = 1600
pub const offset_divisor = 4

pub fn is_too_early(departure: Shadow, arrival: Shadow, reach: Reach) -> Bool {
  arrival.time <= departure.time or arrival.position < departure.position - reach
}

pub fn is_too_late(departure: Shadow, arrival: Shadow, reach: Reach) -> Bool {
  arrival.position > departure.position + reach
}

fn offset_cost(offset: Int) -> Int { min(offset.abs(), offset_limit) / offset_divisor }

// Its length stops at `longest_length`, so a longer shadow's whole tail is farther back.
pub fn Shadow.capped_tail(self) -> Int { @position + @length }

// Returns the cost of one move, given the shadows that it uses.
pub fn cost_of(departures: [Shadow], arrivals: [Shadow]) -> Int {
  claim if departures.size == 1 and arrivals.size == 1 {
    result == match_cost(departures[0].plain(), arrivals[0].plain())
  }

  claim if departures.size == 2 and arrivals.size == 1 {
    result == joined_cost(departures[0].plain(), departures[1].plain(), arrivals[0].plain())
  }

  claim if departures.size == 1 and arrivals.size == 2 {
    result == joined_cost(arrivals[0].plain(), arrivals[1].plain(), departures[0].plain())
  }

  if departures.is_empty() or arrivals.is_empty() { return unmatched_cost }

  length_error = departures.sum(each => each.length) - arrivals.sum(each => each.length)
  gap_error = departures[0].gap - arrivals[0].gap
  cost = length_weight * length_error.abs()
    + min(gap_error.abs(), gap_error_limit) / gap_divisor
    + offset_cost(arrivals[0].position - departures[0].position)
  if departures.size == 1 and arrivals.size == 1 { return cost }

  // Two bags that were far apart are less likely to touch, and that shows at the tail.
  tail_offset =
    arrivals[arrivals.size - 1].capped_tail() - departures[departures.size - 1].capped_tail()
  cost + merge_or_split_cost + offset_cost(tail_offset)
}

// `cost_of` a pair, from the differences between its measures, in a form that suits vectors.
pub inline fn pair_cost(length_error: i32, gap_error: i32, offset: i32) -> i32 {
  i32.wrap(
    (magnitude(length_error) *% length_weight)
      +% (min(magnitude(gap_error), gap_error_limit) / gap_divisor)
      +% (min(magnitude(offset), offset_limit) / offset_divisor)
  )
}

inline fn magnitude(n: i32) -> u32 { u32.wrap(max(n, 0 -% n)) }
