// Fractions of any size, and their order. Only claims use these.

pub spec data Ratio { numerator: Int, denominator: Int } where denominator > 0

pub spec fn whole(number: Int) -> Ratio { Ratio { numerator: number, denominator: 1 } }

pub spec fn Ratio.is_share(self) -> Bool { 0 <= @numerator <= @denominator }

pub spec fn is_less(a: Ratio, b: Ratio) -> Bool {
  opaque
  a.numerator * b.denominator < b.numerator * a.denominator
}

// b is between the other two, which may be in either order, or is equal to one of them.
pub spec fn is_amid(a: Ratio, b: Ratio, c: Ratio) -> Bool {
  not (is_less(b, a) and is_less(b, c)) and not (is_less(a, b) and is_less(c, b))
}

pub proof fn is_one_way(a: Ratio, b: Ratio) {
  about is_less(a, b)
  claim not (is_less(a, b) and is_less(b, a))
}

pub proof fn is_transitive(a: Ratio, b: Ratio, c: Ratio) {
  about is_less(a, b), is_less(b, c)
  claim if is_less(a, b) and is_less(b, c) { is_less(a, c) }
  claim if not is_less(a, b) and not is_less(b, c) { not is_less(a, c) }
}

pub proof fn has_no_gaps(a: Ratio, b: Ratio, c: Ratio) {
  about is_less(a, c), is_less(a, b)
  claim if is_less(a, c) { is_less(a, b) or is_less(b, c) }
}

pub proof fn is_between_the_ends(along: Ratio) {
  about along.is_share()
  claim along.is_share() == (not is_less(along, whole(0)) and not is_less(whole(1), along))
  claim if along.is_share() { is_less(whole(-1), along) and is_less(along, whole(2)) }
}
