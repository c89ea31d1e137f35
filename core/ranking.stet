// Numbers a user's values by their place in the user's order. Everything after this works on those
// numbers, which is why the order of building can't show in an answer.

pub type Ranking<T: Owned + Copy> { ascending: List<T>, before: fn(T, T) -> Bool }

// The order contradicted itself, as by putting a value before itself.
pub data NotStrict {}

// What Orders asks for: no two values each come before the other, and if `a` comes before `c`, then
// any value comes after `a` or before `c`.
pub spec fn is_consistent<T>(before: fn(T, T) -> Bool) -> Bool {
  (every a: T {
    every b: T { not (before(a, b) and before(b, a)) }
  })
    and every a: T {
      every b: T {
        every c: T { not before(a, c) or before(a, b) or before(b, c) }
      }
    }
}

// The value's rank, or for a value that has none, a number that no rank is.
pub spec fn Ranking.number(self, value: T) -> Size { @find(value) else @size() }

pub spec fn Ranking.knows(self, value: T) -> Bool { @number(value) < @size() }

// A known value shares its number with just the values that the order counts as the same, and known
// values' numbers are in that order. Each rank leads back to a value that has it.
pub spec fn Ranking.follows(self, before: fn(T, T) -> Bool) -> Bool {
  (every rank in 0..@size() { @number(@ascending[rank]) == rank }) and every a: T {
    every b: T {
      if @knows(a) {
        (@number(a) == @number(b)) == not (before(a, b) or before(b, a))
          and if @knows(b) { (@number(a) < @number(b)) == before(a, b) }
      }
    }
  }
}

// Two values get the same rank if neither comes before the other.
pub fn Ranking.new(take values: List<T>, take before: fn(T, T) -> Bool) -> Ranking<T> {
  claim if is_consistent(before) {
    succeeds and result.follows(before) and every value in values { result.knows(value) }
  }

  var sorted = values, ascending = List<T>()
  sorted.sort_with((a, b) => before(a, b))
  spec all = sorted
  for done, value in take sorted {
    invariant if is_consistent(before) {
      is_ascending(ascending, before)
        and (every i in 0..done {
          any known in ascending { is_same(known, all[i], before) }
        })
        and every known in ascending {
          every i in done..all.size { not before(all[i], known) }
        }
    }

    // With `<=` for an order, no name would ever equal itself, and everything would be unbound.
    if before(value, value) { fail NotStrict {} }

    is_repeat = ascending.last() is some(last) and not before(last, value)
    if not is_repeat { ascending.push(value) }
  }

  ranking = Ranking { ascending, before }
  prove if is_consistent(ranking.before) {
    every value: T { ranking.finds_just_the_same(value) }
  } by {
    prove every value: T { ranking.finds_just_the_same(value) } by {
      binary_search_finds(ranking, value)
    }
  }

  ranking
}

pub fn Ranking.size(self) -> Size { @ascending.size }

// Returns none if no value that was ranked equals this one.
pub fn Ranking.find(self, value: T) -> Size? {
  claim if result is some(rank) { rank < @size() }

  at = @ascending.partition_point(known => @before(known, value))
  if @before(value, try @ascending.get(at)) { none } else { at }
}

// For a value that was given to `new`, which only an order that contradicts itself can lose.
pub fn Ranking.rank(self, value: T) -> Size { @find(value) else fail NotStrict {} }

pub fn Ranking.value(self, rank: Size) -> read T {
  require rank < @size()

  @ascending[rank]
}

spec fn is_same<T>(a: T, b: T, before: fn(T, T) -> Bool) -> Bool {
  not (before(a, b) or before(b, a))
}

spec fn is_ascending<T>(values: [T], before: fn(T, T) -> Bool) -> Bool {
  every j in 0..values.size {
    every i in 0..j { before(values[i], values[j]) }
  }
}

spec fn Ranking.finds_just_the_same(self, value: T) -> Bool {
  every i in 0..@ascending.size {
    (@number(value) == i) == is_same(@ascending[i], value, @before)
  }
}

proof fn binary_search_finds<T: Owned + Copy>(ranking: Ranking<T>, value: T) {
  require is_consistent(ranking.before) and is_ascending(ranking.ascending, ranking.before)

  claim ranking.finds_just_the_same(value)
}
