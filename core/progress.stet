// What holds of a Search as it runs, in the words of moves.stet.

part of search

spec fn Search.start(self) -> Lookup? {
  if @reached.size > 0 { @reached.key_at(0) } else { none }
}

spec fn depth_of(arrival: Arrival?) -> Int { arrival?.depth else 0 }

spec fn Search.depth_at(self, at: Int) -> Int {
  if 0 <= at < @reached.size { depth_of(@reached.value_at(at)) } else { 0 }
}

// The position of the lookup that led to the one at `at`.
spec fn Search.origin(self, at: Int) -> Int {
  if 0 <= at < @reached.size and @reached.value_at(at) is some(arrival) { arrival.from } else { 0 }
}

// The lookup at `at` is one move on from an earlier one.
spec fn Search.has_arrived(self, index: Index, at: Int) -> Bool {
  0 < at < @reached.size
    and @reached.value_at(at) is some(arrival)
    and arrival.from < at
    and is_move(index, @importer, @reached.key_at(arrival.from), arrival.fact, @reached.key_at(at))
    and arrival.depth == @depth_at(arrival.from) + Int(@reached.key_at(at).is_lexical)
}

// Inner hides outer, unless it's following an import's path.
spec fn Search.can_hit_at(self, at: Int) -> Bool {
  @importer is not none or @depth_at(at) == @depth
}

spec fn Search.has_hidden_outer(self) -> Bool { @importer is none and @hits.size > 0 }

// All that the search has recorded is true.
spec fn Search.is_sound(self, index: Index) -> Bool {
  @depth < @reached.size
    and @reached.value_at(0) is none
    and (every at in 1..@reached.size { @has_arrived(index, at) })
    and (every at in 0..@reached.size { @depth_at(at) <= @depth })
    and every hit in @hits {
      hit.at < @reached.size
        and @can_hit_at(hit.at)
        and is_hit(index, @importer, @reached.key_at(hit.at), hit)
    }
}

// The lookup at `first` is in the outermost scope so far, and those after it came by its imports.
spec fn Search.is_last_scope(self, first: Int) -> Bool {
  0 <= first < @reached.size
    and (every at in first..@reached.size { @depth_at(at) == @depth })
    and every at in first + 1..@reached.size { not @reached.key_at(at).is_lexical }
}

// The queue is in breadth-first order, the hits are in the queue's, and nothing has come of a
// lookup after the one at `current`.
spec fn Search.is_in_order(self, current: Int) -> Bool {
  (every at in 0..@reached.size { @origin(at) <= current })
    and (every hit in @hits { hit.at <= current })
    and (every j in 0..@reached.size {
      every i in 0..j { @comes_before(i, j) }
    })
    and every j in 0..@hits.size {
      every i in 0..j { @hits[i].at <= @hits[j].at }
    }
}

spec fn Search.comes_before(self, i: Int, j: Int) -> Bool {
  @depth_at(i) < @depth_at(j)
    or (@depth_at(i) == @depth_at(j)
      and @origin(i) <= @origin(j)
      and @depth_at(@origin(j)) == @depth_at(j))
}

spec fn Search.has_reached(self, lookup: Lookup, max_depth: Int) -> Bool {
  @reached.position(lookup) is some(at) and @depth_at(at) <= max_depth
}

spec fn Search.has_followed_link(self, index: Index, at: Int, link: Link) -> Bool {
  if not 0 <= at < @reached.size { return false }
  lookup = @reached.key_at(at)
  if not can_use(index, @importer, lookup, link) or link.target is :path_binding { return true }
  if link.target is :declaration(declaration) {
    return @can_hit_at(at) and any hit in @hits { hit.declaration == declaration and hit.at <= at }
  }

  imported(lookup, link) is some(next)
    and @reached.position(next) is some(to)
    and @depth_at(to) <= @depth_at(at)
    and @origin(to) <= at
}

// Every link of the first `count` lookups has been followed.
spec fn Search.has_followed(self, index: Index, count: Int) -> Bool {
  count <= @reached.size and every at in 0..count {
    every link in open_links(index, @importer, @reached.key_at(at)) {
      @has_followed_link(index, at, link)
    }
  }
}

spec fn Search.has_left(self, index: Index, at: Int) -> Bool {
  if not 0 <= at < @reached.size { return false }
  lookup = @reached.key_at(at)
  parent = open_parent(index, @importer, lookup) else return true
  @has_reached(enclosing(lookup, parent), @depth_at(at) + 1)
}

// The parent of each of the first `count` lookups has been reached.
spec fn Search.has_gone_out(self, index: Index, count: Int) -> Bool {
  every at in 0..count { @has_left(index, at) }
}

// Every move has been made, except for going out from a scope that hides those outside it.
spec fn Search.is_complete(self, index: Index) -> Bool {
  @has_followed(index, @reached.size) and every at in 0..@reached.size {
    @has_left(index, at) or (@depth_at(at) == @depth and @has_hidden_outer())
  }
}

// Each of the first `count` lookups sees what's private just if the rules allow it.
spec fn Search.sees_rightly(self, index: Index, count: Int) -> Bool {
  count <= @reached.size and every at in 0..count {
    (at >= @private_from and @reached.key_at(at).is_lexical)
      == can_use_private(index, @importer, @reached.key_at(at))
  }
}

pub spec fn Search.is_searched(self, index: Index) -> Bool {
  @has_followed(index, @reached.size) and @sees_rightly(index, @reached.size)
}

// The first `count` lookups are the ones that `earlier` had.
spec fn Search.keeps_lookups(self, earlier: Search, count: Int) -> Bool {
  count <= min(@reached.size, earlier.reached.size)
    and every at in 0..count { @reached.key_at(at) == earlier.reached.key_at(at) }
}

pub spec fn Search.is_finished(self, index: Index, start: Lookup) -> Bool {
  @start() == start
    and @is_sound(index)
    and @is_complete(index)
    and @is_in_order(@reached.size)
    and @sees_rightly(index, @reached.size)
}

// Since `earlier`, the search has only followed imports.
spec fn Search.extends(self, earlier: Search) -> Bool {
  @depth == earlier.depth
    and @importer == earlier.importer
    and earlier.hits.is_prefix_of(@hits)
    and earlier.reached.size <= @reached.size
    and (every at in 0..earlier.reached.size {
      @reached.key_at(at) == earlier.reached.key_at(at)
        and @reached.value_at(at) == earlier.reached.value_at(at)
    })
    and every at in earlier.reached.size..@reached.size {
      @depth_at(at) == @depth and not @reached.key_at(at).is_lexical
    }
}

// The route that the search recorded for the lookup at `at`.
pub spec fn Search.facts_to(self, at: Int) -> [Size] {
  decreases max(at, 0)

  if not 0 <= at < @reached.size { return [] }
  arrival = @reached.value_at(at) else return []
  if arrival.from >= at { return [] }
  @facts_to(arrival.from) + [arrival.fact]
}

// The first hit of each declaration that was hit, in the order of the declarations.
pub spec fn Search.are_winners(self, winners: [Hit]) -> Bool {
  (every winner in winners { @hits.has(winner) })
    and (every hit in @hits {
      any winner in winners {
        winner.declaration == hit.declaration and winner.at <= hit.at
      }
    })
    and every j in 0..winners.size {
      every i in 0..j { winners[i].declaration < winners[j].declaration }
    }
}

proof fn what_was_followed_stays_so(index: Index, earlier: Search, later: Search, count: Int) {
  require later.extends(earlier) and earlier.has_followed(index, count)

  claim later.has_followed(index, count)
}
