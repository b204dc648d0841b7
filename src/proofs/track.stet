// Why the place where an edge meets a border's line settles which side of it each point is on.

part of track

// `level` is some measure at a point of an edge, which changes evenly from `first` to `last`.
spec fn is_settled(level: Int, first: Int, last: Int, along: Ratio) -> Bool {
  if first == last {
    return (level < 0) == (first < 0) and (level > 0) == (first > 0)
  }

  if first < 0 and last < 0 { return level < 0 }
  if first > 0 and last > 0 { return level > 0 }
  zero = Ratio { numerator: max(first, -first), denominator: max(last - first, first - last) }
  (is_earlier, is_later) = (is_less(along, zero), is_less(zero, along))
  (if first < last {
    (level < 0) == is_earlier and (level > 0) == is_later
  } else {
    (level > 0) == is_earlier and (level < 0) == is_later
  })
    and (level <= 0 or first > 0 or last > 0)
    and (level >= 0 or first < 0 or last < 0)
}

proof fn level_is_settled(level: Int, first: Int, last: Int, along: Ratio) {
  require along.is_share(),
    level == first * (along.denominator - along.numerator) + last * along.numerator
  claim is_settled(level, first, last, along)
}

proof fn zero_decides(edge: Edge, border: Edge) {
  spec ends = sides_of_ends(edge, border)
  claim every along: Ratio {
    if along.is_share() {
      is_settled(side(border, edge.at(along)), ends.0, ends.1, along)
    }
  } by {
    level_is_settled(side(border, edge.at(along)), ends.0, ends.1, along)
  }
}

spec fn unless_empty(stretch: Stretch) -> [Stretch] {
  if is_before(stretch.to, stretch.from) { [] } else { [stretch] }
}

// Of the stretches that reach into a cut, only the start of the first and the end of the last
// remain.
proof fn cut_removes(
  before: [Stretch],
  cut: Stretch,
  first: Int,
  past_last: Int,
  after: [Stretch],
) {
  require are_in_order(before), is_before(cut.from, cut.to), 0 <= first < past_last <= before.size
  require every at, stretch in before { (at >= first) == is_before(cut.from, stretch.to) }
  require every at, stretch in before { (at < past_last) == is_before(stretch.from, cut.to) }

  spec head = unless_empty(Stretch { from: before[first].from, to: cut.from })
  spec tail = unless_empty(Stretch { from: cut.to, to: before[past_last - 1].to })

  require after == before[..first] + head + tail + before[past_last..]

  claim every along: Ratio {
    any_stretch_has(after, along) == (any_stretch_has(before, along) and not cut.has_inside(along))
  } by {
    met = before[first..past_last]
    prove any_stretch_has(after, along)
      == (any_stretch_has(before[..first], along)
        or any_stretch_has(head, along)
        or any_stretch_has(tail, along)
        or any_stretch_has(before[past_last..], along))
    prove any_stretch_has(before, along)
      == (any_stretch_has(before[..first], along)
        or any_stretch_has(met, along)
        or any_stretch_has(before[past_last..], along))
    prove if cut.has_inside(along) {
      not any_stretch_has(before[..first], along)
        and not any_stretch_has(before[past_last..], along)
    }

    prove any_stretch_has(head, along)
      == (any_stretch_has(met, along) and not is_less(cut.from.ratio(), along))
    prove any_stretch_has(tail, along)
      == (any_stretch_has(met, along) and not is_less(along, cut.to.ratio()))
  }
}
