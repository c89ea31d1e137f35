// Keeps the imports whose paths have ended at no scope, and says which are worth following again
// once others have found sources. It only saves time, since the sources are the same in any order.
//
// Thousands of paths may look through the same thousands of wildcards. So an import waits just
// where its search began, and each scope's wildcards are awaited by whatever led a search to them.
// That takes memory for each link of the graph, and not for each link of each search.

import ./facts { Lookup, Place }
import ./imports { PathImport }
import ./index { Index }
import ./search { Search, Visit }

type Node =
  | waiter(by: Size)
  | wildcards(scope: Size, is_inside: Bool)
  | sources_of(Place)  // Those of the imports that bind a name.
  | beyond(Place)      // What those imports lead to.

pub type Waiting {
  stuck: Set<Size> = Set(),
  waiters: Map<Node, Set<Node>> = Map(),
  grown: List<Node> = [],  // Those that gained links while they were awaited.
  lookups: Int = 0,  // Those that searches have made in vain since the last `suppliers_first`.
  is_reordered: Bool = false,  // Whether the last round was in that order.
}

pub fn Waiting.new() -> Waiting { Waiting {} }

pub spec fn Waiting.is_within(self, count: Size) -> Bool {
  every by in @stuck { by < count }
}

// Has an import wait for more links wherever its searches looked.
pub fn Waiting.add(edit self, index: Index, by: Size, searches: [Search]) {
  claim every other in @stuck { other == by or (old @stuck).has(other) }

  @stuck.add(by)
  for search in searches { @add_search(index, by, search) }
}

fn Waiting.add_search(edit self, index: Index, by: Size, search: Search) {
  visits = search.visits(index)
  @lookups = @lookups.saturating_add(visits.size)
  for visit in reverse visits {
    node = node_of(visit)

    // Paths that look for different names would wake one another if they shared this wait. A search
    // that found nothing can afford its own, since it also has a clue for each binding.
    is_pending = visit.is_bound and may_gain(index, visit.lookup)
    if is_pending {
      @wait_for(:sources_of(visit.lookup.place), if search.has_hits() { node } else { :waiter(by) })
    }

    // Most bindings lead to nothing that could grow.
    if not visit.is_bound or (is_pending and search.has_hits()) or @waiters.has(node) {
      @wait_for(node, if visit.from is some(from) { node_of(visits[from]) } else { :waiter(by) })
    }
  }
}

fn Waiting.wait_for(edit self, node: Node, waiter: Node) {
  @waiters.get_or_insert(node, Set()).add(waiter)
}

fn node_of(visit: Visit) -> Node {
  at = visit.lookup
  if visit.is_bound { :beyond(at.place) } else { :wildcards(at.place.scope, at.is_inside) }
}

// An import that has a source gets no more until the next pass.
fn may_gain(index: Index, at: Lookup) -> Bool {
  index.bindings.get(at.place) is some(links) and links.any(link => {
    link.by is some(by) and (at.is_inside or link.is_exported) and not index.sourced.has(by)
  })
}

// Notes that an import has found a source.
pub fn Waiting.note_gain(edit self, given: PathImport) {
  for node in fed_by(given) {
    if @waiters.has(node) { @grown.push(node) }
  }
}

// Where a search would meet an import's links.
fn fed_by(given: PathImport) -> List<Node> {
  if given.binding is some(binding) { return [:sources_of(given.place(binding))] }
  inside: Node = :wildcards(given.scope, true)
  if given.is_exported { [inside, :wildcards(given.scope, false)] } else { [inside] }
}

// Returns the imports that may find more than they did, which wait no longer.
internal fn Waiting.wake(edit self, imports: [PathImport]) -> List<Size> {
  proved require @is_within(imports.size)
  claim @is_within(imports.size) and every by in result { by < imports.size }

  // Ordering them may walk all that's awaited, so it's put off until searches have cost a few times
  // that. Otherwise a long chain of short searches would pay for it at each link.
  //
  // Among cycles that order is a guess, which may be worse than the imports' own, so they take
  // turns.
  @is_reordered = not @is_reordered and @lookups / 4 >= @waiters.size
  if not @is_reordered { return @take_reached().keys().sorted() }

  @lookups = 0
  order = @suppliers_first(imports)
  woken = @take_reached()
  order.filter(by => woken.has(by))
}

// Removes and returns the imports whose searches led to where links were added.
fn Waiting.take_reached(edit self) -> Set<Size> {
  claim (old @stuck).has_all(result) and (old @stuck).has_all(@stuck)

  var reached = Set<Size>(), walk = replace(edit @grown, [])
  while walk.pop() is some(node) {
    decreases (@waiters.size, walk.size)

    if node is :waiter(by) and @stuck.swap_remove(by) { reached.add(by) }
    if @waiters.swap_remove(node) is some(waiters) { walk.append(waiters.keys()) }
  }

  reached
}

type Step = enter(Node) | leave(by: Size)

// Returns the imports that the new links could help, each after those whose links it could use,
// cycles aside. So one round gets down a chain, however its files sort. That's the reverse of the
// order in which a depth-first walk leaves them.
fn Waiting.suppliers_first(self, imports: [PathImport]) -> List<Size> {
  proved require @is_within(imports.size)

  var unentered = Set.of(@waiters.keys()), unlisted = @stuck, left = List<Size>()
  var walk: List<Step> = @grown.map(node => :enter(node))
  while walk.pop() is some(step) {
    invariant every node in unentered { @waiters.has(node) }
    invariant every by in unlisted { by < imports.size }
    decreases (unentered.size + unlisted.size, walk.size)

    match step {
      :leave(by) => left.push(by)
      :enter(:waiter(by)) => {
        if not unlisted.swap_remove(by) { continue }
        walk.push(:leave(by))
        for node in fed_by(imports[by]) { walk.push(:enter(node)) }
      }
      :enter(node) => {
        if not unentered.swap_remove(node) { continue }

        // An import often feeds the scope where it waits, so it's entered after all else there.
        waiters = @waiters[node].keys().sorted_by(waiter => waiter is not :waiter(_))
        for waiter in waiters { walk.push(:enter(waiter)) }
      }
    }
  }

  left.reversed()
}
