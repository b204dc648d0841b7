// How a ring's winding changes when it's extended, restarted or reversed.

import ../meaning { crossing, crossings, nth_corner, winding }
import ../position { Spot }
import ../vector { Point }

pub spec fn wind_alike(a: [Point], b: [Point]) -> Bool {
  every spot: Spot { winding(a, spot) == winding(b, spot) }
}

pub spec fn wind_oppositely(a: [Point], b: [Point]) -> Bool {
  every spot: Spot { winding(a, spot) == -winding(b, spot) }
}

pub proof fn same_walk(a: [Point], i: Int, b: [Point], j: Int, count: Int, spot: Spot) {
  require i >= 0, j >= 0, count >= 0
  require every at in i..=i + count { nth_corner(a, at) == nth_corner(b, at - i + j) }
  claim crossings(a, i + count, spot) - crossings(a, i, spot)
    == crossings(b, j + count, spot) - crossings(b, j, spot)
  decreases count

  if count > 0 { same_walk(a, i, b, j, count - 1, spot) }
}

proof fn opposite_walk(ring: [Point], count: Int, spot: Spot) {
  spec (back, end) = (ring.reversed(), ring.size - 1)

  require 0 <= count <= end

  claim crossings(back, count, spot)
    == crossings(ring, end - count, spot) - crossings(ring, end, spot)

  decreases count

  if count > 0 { opposite_walk(ring, count - 1, spot) }
}

// What a ring gains by going back to its first corner by way of another.
pub spec fn detour(last: Point, added: Point, first: Point, spot: Spot) -> Int {
  crossing(last, added, spot) + crossing(added, first, spot) - crossing(last, first, spot)
}

pub proof fn one_more(ring: [Point], added: Point) {
  require ring.size > 0
  claim every spot: Spot {
    winding(ring + [added], spot)
      == winding(ring, spot) + detour(ring[ring.size - 1], added, ring[0], spot)
  } by {
    // The two rings only differ after the last corner.
    same_walk(ring, 0, ring + [added], 0, ring.size - 1, spot)
  }
}

pub proof fn repeats_add_nothing(ring: [Point]) {
  spec kept = ring.deduped()
  claim ring.size == 0 or (kept[0] == ring[0] and kept[kept.size - 1] == ring[ring.size - 1])
  claim wind_alike(kept, ring)

  decreases ring.size

  if ring.size > 1 {
    (rest, last) = (ring[..ring.size - 1], ring[ring.size - 1])
    repeats_add_nothing(rest)
    one_more(rest, last)
    one_more(rest.deduped(), last)
  }
}

pub proof fn may_start_anywhere(ring: [Point], start: Int, rotated: [Point]) {
  require 0 <= start < ring.size, rotated == ring[start..] + ring[..start]
  claim every spot: Spot { winding(rotated, spot) == winding(ring, spot) } by {
    same_walk(ring, start, rotated, 0, ring.size - start, spot)
    same_walk(ring, 0, rotated, ring.size - start, start, spot)
  }
}

// `back` starts at the same corner, and goes the other way.
pub proof fn turning_back_negates(ring: [Point], back: [Point]) {
  require ring.size > 0, back.size == ring.size, back[0] == ring[0]
  require every at in 1..ring.size { back[at] == ring[ring.size - at] }
  claim wind_oppositely(back, ring)

  reversal_negates(ring)
  may_start_anywhere(ring.reversed(), ring.size - 1, back)
}

pub proof fn reversal_negates(ring: [Point]) {
  claim every spot: Spot { winding(ring.reversed(), spot) == -winding(ring, spot) } by {
    if ring.size > 0 { opposite_walk(ring, ring.size - 1, spot) }
  }
}
