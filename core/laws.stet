// What the search is proved to find, for every index, in the words of rules.stet. `Search.new`
// claims that its result `is_finished`, and `Search.winners` that its result `are_winners`.

part of search

// The step that a fact allows. A declaration allows none, and no route has one.
pub spec fn step_of(facts: [NumberedFact], number: Int) -> NumberedStep {
  match facts.get(number) {
    some(:nesting(_, outer)) => :parent(outer)
    some(:import_all(_, source, _, _)) => :import_all(source)
    some(:import_name(_, source, name, _, _)) => :import_name(source, name)
    else => :parent(0)
  }
}

pub spec fn is_step_fact(facts: [NumberedFact], number: Int) -> Bool {
  facts.get(number) is some(fact)
    and fact is :nesting(_, _) | :import_all(_, _, _, _) | :import_name(_, _, _, _, _)
}

pub spec fn Search.steps_to(self, index: Index, at: Int) -> [NumberedStep] {
  @facts_to(at).map(number => step_of(index.facts, number))
}

// What an answer says of a hit. It's all read from the facts that the hit names.
pub spec fn Search.meaning(self, index: Index, hit: Hit) -> Meaning {
  route = @steps_to(index, hit.at)
  match index.facts.get(hit.fact) {
    some(:declaration(at, declaration, _)) => Meaning { declaration, scope: at.scope, route }
    else => Meaning { declaration: 0, scope: 0, route }
  }
}

// The facts that a hit names are of the kinds that an answer takes them for.
pub spec fn Search.can_quote(self, index: Index, hit: Hit) -> Bool {
  hit.at < @reached.size
    and index.facts.get(hit.fact) is some(:declaration(_, _, _))
    and every number in @facts_to(hit.at) { is_step_fact(index.facts, number) }
}

pub proof fn winners_are_right(index: Index, start: Lookup, search: Search, winners: [Hit]) {
  spec facts = in_sight(index.facts, search.importer)
  spec answer = winners.map(winner => search.meaning(index, winner))

  require search.is_finished(index, start) and search.are_winners(winners)

  claim is_answer(index.facts, search.importer, start, answer)
  claim every winner in winners {
    search.can_quote(index, winner)
      and search.meaning(index, winner).declaration == winner.declaration
  }

  prove every i in 0..winners.size {
    search.can_quote(index, winners[i])
      and answer[i].is_real(facts, start)
      and answer[i].declaration == winners[i].declaration
      and parent_steps(answer[i].route) == search.depth_at(winners[i].at)
  } by {
    hit_is_real(index, start, search, winners[i])
  }

  prove every other: Meaning {
    if other.is_real(facts, start) {
      if search.importer is none { accounts_for(answer, other) } else { includes(answer, other) }
    }
  } by {
    winner_accounts_for(index, start, search, winners, other)
    nearer_winner_is_enough(index, search, winners, answer, other)
  }
}

// This is a lemma of its own to keep the search for its proof short.
proof fn nearer_winner_is_enough(
  index: Index,
  search: Search,
  winners: [Hit],
  answer: [Meaning],
  other: Meaning,
) {
  require search.is_sound(index) and search.are_winners(winners) and answer.size == winners.size
  require every i in 0..winners.size {
    answer[i].declaration == winners[i].declaration
      and parent_steps(answer[i].route) == search.depth_at(winners[i].at)
      and answer[i].route.size == search.facts_to(winners[i].at).size
  }

  require (search.has_hidden_outer() and search.depth < parent_steps(other.route))
    or any winner in winners {
      winner.declaration == other.declaration and search.is_as_near(winner.at, other.route)
    }

  claim if search.importer is none { accounts_for(answer, other) } else { includes(answer, other) }
}

proof fn hit_is_real(index: Index, start: Lookup, search: Search, hit: Hit) {
  spec facts = in_sight(index.facts, search.importer)
  spec meaning = search.meaning(index, hit)

  require search.is_sound(index) and search.start() == start and search.hits.has(hit)

  claim search.can_quote(index, hit) and meaning.declaration == hit.declaration
  claim meaning.is_real(facts, start) and parent_steps(meaning.route) == search.depth_at(hit.at)

  recorded_route_is_real(index, start, search, hit.at)
}

proof fn recorded_route_is_real(index: Index, start: Lookup, search: Search, at: Size) {
  spec facts = in_sight(index.facts, search.importer)
  spec route = search.steps_to(index, at)

  require search.is_sound(index) and search.start() == start and at < search.reached.size
  decreases at

  claim is_route(facts, start, route)
  claim end_of(start, route) == search.reached.key_at(at)
  claim parent_steps(route) == search.depth_at(at)
  claim every number in search.facts_to(at) { is_step_fact(index.facts, number) }

  if search.reached.value_at(at) is some(arrival) {
    recorded_route_is_real(index, start, search, arrival.from)
    move_is_step(
      index,
      search.importer,
      search.reached.key_at(arrival.from),
      arrival.fact,
      search.reached.key_at(at),
    )
  }
}

// A declaration that a route leads to wins by a route that's no longer, unless one further in does.
proof fn winner_accounts_for(
  index: Index,
  start: Lookup,
  search: Search,
  winners: [Hit],
  other: Meaning,
) {
  spec facts = in_sight(index.facts, search.importer)

  require search.is_finished(index, start) and search.are_winners(winners)
  require other.is_real(facts, start)

  claim (search.has_hidden_outer() and search.depth < parent_steps(other.route))
    or any winner in winners {
      winner.declaration == other.declaration and search.is_as_near(winner.at, other.route)
    }

  route_was_followed(index, start, search, other.route)
  declaration_has_its_link(index, search.importer, end_of(start, other.route), other.declaration)
  if search.reached.position(end_of(start, other.route)) is some(at)
      and search.is_as_near(at, other.route) {
    prove any hit in search.hits { hit.declaration == other.declaration and hit.at <= at }
    prove every winner in winners {
      if winner.at <= at { search.is_as_near(winner.at, other.route) }
    } by {
      if search.depth_at(winner.at) == search.depth_at(at) {
        earlier_is_nearer(index, search, winner.at, at)
      }
    }
  }
}

// The search got to this lookup by fewer steps to a parent, or by as many and a route that's no
// longer.
spec fn Search.is_as_near(self, at: Int, route: [NumberedStep]) -> Bool {
  @depth_at(at) < parent_steps(route)
    or (@depth_at(at) == parent_steps(route) and @facts_to(at).size <= route.size)
}

spec fn Search.has_beaten(self, lookup: Lookup, route: [NumberedStep]) -> Bool {
  @reached.position(lookup) is some(at) and @is_as_near(at, route)
}

// The search got to the end of a route, unless it found something further in.
proof fn route_was_followed(index: Index, start: Lookup, search: Search, route: [NumberedStep]) {
  spec facts = in_sight(index.facts, search.importer)

  require search.is_finished(index, start) and is_route(facts, start, route)

  claim search.has_beaten(end_of(start, route), route)
    or (search.has_hidden_outer() and search.depth < parent_steps(route))

  if route.last() is some(last) {
    before = route[..route.size - 1]
    route_was_followed(index, start, search, before)
    step_is_move(index, search.importer, end_of(start, before), last)
    if search.reached.position(end_of(start, before)) is some(from)
        and search.reached.position(end_of(start, route)) is some(to) {
      if last is :parent(_) {
        recorded_route_is_real(index, start, search, to)
        routes_keep_their_bounds(facts, start, search.steps_to(index, to))
      } else if to > 0 and search.depth_at(to) == search.depth_at(from) {
        earlier_is_nearer(index, search, search.origin(to), from)
      }
    }
  }
}

// Among the lookups that are as far out as each other, the queue has the shorter routes first.
proof fn earlier_is_nearer(index: Index, search: Search, i: Int, j: Int) {
  require search.is_sound(index) and search.is_in_order(search.reached.size)
  require 0 <= i <= j < search.reached.size and search.depth_at(i) == search.depth_at(j)
  decreases j

  claim search.facts_to(i).size <= search.facts_to(j).size

  if i < j {
    if i <= search.origin(j) {
      earlier_is_nearer(index, search, i, search.origin(j))
    } else {
      earlier_is_nearer(index, search, search.origin(i), search.origin(j))
    }
  }
}

// What isn't exported is a binding that no fact in force exports, what's broken is an import by
// name, and what has no source is an import by path that no such import came of.
pub spec fn is_dead_end(facts: [NumberedFact], importer: Importer?, dead_end: DeadEnd) -> Bool {
  facts.get(dead_end.fact()) is some(fact) and counts(fact, importer) and match dead_end {
    :not_exported(_, by) =>
      fact.by() == by and not in_force(facts, importer).has(fact.as_direct().as_exported())
    :broken_import(_) => fact is :import_name(_, _, _, _, _)
    :no_source(_, by) => fact is :path_binding(at, _, _)
      and fact.by() == by
      and every other in facts {
        not (other is :import_name(place, _, _, _, other_by) and place == at and other_by == by)
      }
  }
}

pub spec fn DeadEnd.fact(self) -> Size {
  match self {
    :not_exported(fact, _) | :broken_import(fact) | :no_source(fact, _) => fact
  }
}

// The place of the binding where a route stopped.
pub spec fn DeadEnd.place(self, facts: [NumberedFact]) -> Place? {
  (try facts.get(@fact())).bound_place()
}

pub spec fn Search.has_looked_at(self, place: Place?) -> Bool {
  any lookup, _ in @reached { lookup.place == place }
}

// Each is true, and is at a place where the search looked.
pub spec fn Search.are_dead_ends(self, index: Index, dead_ends: [DeadEnd]) -> Bool {
  every dead_end in dead_ends {
    is_dead_end(index.facts, @importer, dead_end) and @has_looked_at(dead_end.place(index.facts))
  }
}

// The link is private, and no other exports what it leads to.
spec fn has_no_twin(importer: Importer?, links: [Link], link: Link) -> Bool {
  not link.is_exported and every other in links {
    link.target is :path_binding
      or other.target != link.target
      or not other.is_exported
      or is_left_out(importer, other)
  }
}

proof fn lone_link_is_withheld(index: Index, importer: Importer?, at: Place, link: Link) {
  require index.bindings.get(at) is some(links)
    and links.has(link)
    and has_no_twin(importer, links, link)
  require not is_left_out(importer, link)

  claim is_dead_end(index.facts, importer, :not_exported(link.fact, link.by))
}
