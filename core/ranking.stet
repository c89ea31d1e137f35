// Numbers a user's values by their place in the user's order. Everything after this works on those
// numbers, which is why the order of building can't show in an answer.

pub type Ranking<T: Owned + Copy> { ascending: List<T>, before: fn(T, T) -> Bool }

// The order contradicted itself, as by putting a value before itself.
pub data NotStrict {}

// Two values get the same rank if neither comes before the other.
pub fn Ranking.new(take values: List<T>, take before: fn(T, T) -> Bool) -> Ranking<T> {
  var sorted = values, ascending = List<T>()
  sorted.sort_with((a, b) => before(a, b))
  for value in take sorted {
    // With `<=` for an order, no name would ever equal itself, and everything would be unbound.
    if before(value, value) { fail NotStrict {} }

    is_repeat = ascending.last() is some(last) and not before(last, value)
    if not is_repeat { ascending.push(value) }
  }

  Ranking { ascending, before }
}

pub fn Ranking.size(self) -> Size { @ascending.size }

// Returns none if no value that was ranked equals this one.
pub fn Ranking.find(self, value: T) -> Size? {
  claim if result is some(rank) { rank < @size() }

  at = @ascending.partition_point(known => @before(known, value))
  if @before(value, try @ascending.get(at)) { none } else { at }
}

// For a value that was given to `new`, which only an order that contradicts itself can lose.
pub fn Ranking.rank(self, value: T) -> Size { @find(value) else fail NotStrict {} }

pub fn Ranking.value(self, rank: Size) -> read T { @ascending[rank] }
