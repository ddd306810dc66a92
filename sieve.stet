// Says when a subtree is too far from a query, given bounds on what it shares and on its size.
//
// It works in whole numbers, with the threshold loosened by up to two millionths. Then sharing more
// or being smaller never rules a subtree out, whichever way a float would have rounded.
import ./grams { all_unshared_is_one, only_strangers_are_at_one, unshared_part }
import ./profile { Distance }

pub type FragmentCount = Int where 1 <= it <= 1 << 33

const whole = 1 << 20

pub type Portion = Int where 0 <= it <= whole

// At least `likeness / whole` of two subtrees' fragments have to be shared. `least` is the fewest
// that a match can share, which is when it has no others.
pub type Sieve { query_count: FragmentCount, likeness: Portion, pub readonly least: Size }

pub fn Sieve.new(query_count: FragmentCount, max_distance: Distance) -> Sieve {
  claim result.is_for(query_count, max_distance)

  likeness = least_likeness(max_distance)
  least = (query_count * likeness).ceil_div(2 * whole - likeness)
  Sieve { query_count, likeness, least: max(least, Int(max_distance < 1.0)) }
}

pub fn least_likeness(max_distance: Distance) -> Portion {
  max(whole - (max_distance * F64(whole)).to_int_clamped(0, whole) - 2, 0)
}

pub fn Sieve.passes(self, shared: Int, other_count: Int) -> Bool {
  claim result == @spec_passes(shared, other_count)

  (@query_count + other_count) * @likeness <= 2 * whole * shared
}

// Whether a subtree could match one of its own size, by sharing so many of its `count` fragments.
pub fn is_enough(shared: Int, count: Int, likeness: Portion) -> Bool {
  claim result == spec_is_enough(shared, count, likeness)

  count * likeness <= whole * shared
}

pub spec fn spec_is_enough(shared: Int, count: Int, likeness: Int) -> Bool {
  opaque

  count * likeness <= whole * shared
}

// Whether a match that shares at most `most` fragments must be sharing `likeness` of its own.
//
// Two subtrees have to share the sieve's likeness of their average fragment count. So if they share
// less than that part of the query, they must share more than that part of the match. At 80%, say,
// a query that shares only 70 of its 100 fragments can only match a subtree of 75 or fewer.
pub fn Sieve.asks_more_of_match(self, most: Int, likeness: Portion) -> Bool {
  claim result == @spec_asks_more_of_match(most, likeness)

  likeness <= @likeness and not is_enough(most, @query_count, @likeness)
}

pub spec fn Sieve.spec_asks_more_of_match(self, most: Int, likeness: Int) -> Bool {
  likeness <= @likeness and not spec_is_enough(most, @query_count, @likeness)
}

pub proof fn match_makes_up_the_rest(
  sieve: Sieve,
  shared: Int,
  count: Int,
  most: Int,
  bound: Int,
  likeness: Int,
) {
  require sieve.spec_passes(shared, count), sieve.spec_asks_more_of_match(most, likeness)
  require count >= 0, shared <= most, shared <= bound
  claim spec_is_enough(bound, count, likeness)
}

pub spec fn Sieve.spec_passes(self, shared: Int, other_count: Int) -> Bool {
  opaque

  (@query_count + other_count) * @likeness <= 2 * whole * shared
}

pub spec fn Sieve.is_for(self, query_count: Int, max_distance: Distance) -> Bool {
  @query_count == query_count
    and @likeness == least_likeness(max_distance)
    and ((@least - 1) * (2 * whole - @likeness) < query_count * @likeness
      or (@least == 1 and max_distance < 1.0))
}

// No subtree that's near enough is ruled out.
pub proof fn matches_pass(
  sieve: Sieve,
  query_count: Int,
  max_distance: Distance,
  shared: Int,
  other_count: Int,
) {
  require sieve.is_for(query_count, max_distance), 0 <= shared <= other_count <= 1 << 33
  require unshared_part(shared, query_count + other_count) <= max_distance
  claim shared >= sieve.least and sieve.spec_passes(shared, other_count)

  total = query_count + other_count
  rounding_is_allowed_for(shared, total, max_distance)
}

proof fn rounding_is_allowed_for(shared: Int, total: Int, max_distance: Distance) {
  require 0 <= shared <= 1 << 40, 1 <= total <= 1 << 40
  require F64(total - 2 * shared) / F64(total) <= max_distance
  claim total * least_likeness(max_distance) <= 2 * whole * shared
  claim shared > 0 or max_distance >= 1.0

  if shared == 0 { all_unshared_is_one(total) }
}

pub proof fn bounds_pass_too(sieve: Sieve, shared: Int, other_count: Int, most: Int, fewest: Int) {
  require sieve.spec_passes(shared, other_count), most >= shared, fewest <= other_count
  claim sieve.spec_passes(most, fewest)
}

// A threshold that's a few millionths wider, which is more than a distance's rounding can take up.
pub fn loosened(max_distance: Distance) -> Distance { min(max_distance + 4.0 / F64(whole), 1.0) }

pub proof fn closer_is_within_loosened(
  shared: Int,
  total: Int,
  most: Int,
  fewest: Int,
  max_distance: Distance,
) {
  require 0 <= shared <= most <= fewest <= total <= 1 << 34, fewest >= 1
  require unshared_part(shared, total) <= max_distance
  claim unshared_part(most, fewest) <= loosened(max_distance)

  likeness = least_likeness(max_distance)
  rounding_is_allowed_for(shared, total, max_distance)
  only_strangers_are_at_one(most, fewest)
  ratio_is_bounded(fewest - 2 * most, fewest, whole - likeness)
}

proof fn ratio_is_bounded(part: Int, total: Int, steps: Int) {
  require -total <= part, 1 <= total <= 1 << 34, 0 <= steps <= whole, part * whole <= steps * total
  claim F64(part) / F64(total) <= (F64(steps) + 0.5) / F64(whole)
}
