// Keeps the imports whose paths have ended at no scope, and says which are worth following again
// once others have found sources. It only saves time. The sources are the same in any order, and an
// import that isn't woken is followed again in the next pass.
//
// Thousands of paths may look through the same thousands of wildcards, so they share their waits.
// An import waits just where its search began, and each scope's wildcards are awaited by whatever
// led a search to them. That takes memory for each link of the graph, however many paths use it.
//
// One kind of wait isn't shared. A search that found nothing waits by itself at each import by name
// that it met and that has no source yet. So many paths that meet many of the same such imports
// take memory for each pair, even if all of them find sources in the end.

import ./facts { Lookup, Place }
import ./imports { PathImport }
import ./index { Index }
import ./search { Search, Visit }

// Something that waits, or is waited for. News of a new link goes from each node to its waiters.
type Node =
  | waiter(by: Size)                          // An import, which is where the news ends.
  | wildcards(scope: Size, is_lexical: Bool)  // A scope's wildcards, and what they lead to.
  | sources_of(Place)                         // The sources of the imports that bind a name.
  | beyond(Place)                             // What those imports lead to.

pub type Waiting {
  stuck: Set<Size> = Set(),  // The imports that are waiting.
  waiters: Map<Node, Set<Node>> = Map(),
  grown: List<Node> = [],      // Those that gained links while they were awaited.
  wasted_lookups: Int = 0,     // Those that searches have made in vain since `suppliers_first`.
  is_reordered: Bool = false,  // Whether the last round was in that order.
}

pub fn Waiting.new() -> Waiting { Waiting {} }

pub spec fn Waiting.is_within(self, count: Size) -> Bool {
  every by in @stuck { by < count }
}

// Has an import wait for more links wherever its searches looked.
pub fn Waiting.add(edit self, index: Index, by: Size, searches: [Search]) {
  claim every other in @stuck { other == by or (old @stuck).has(other) }

  @stuck.add(by)
  for search in searches { @add_search(index, by, search) }
}

fn Waiting.add_search(edit self, index: Index, by: Size, search: Search) {
  visits = search.visits(index)
  @wasted_lookups = @wasted_lookups.saturating_add(visits.size)
  for visit in reverse visits {
    node = node_of(visit)
    previous: Node = if visit.from is some(from) { node_of(visits[from]) } else { :waiter(by) }
    match prospect_of(index, visit) {
      :wildcards => @wait_for(node, previous)

      // This search found something, so it leaves no clues, and may be one of thousands that pass
      // through the binding. They share one wait for its source.
      :awaits_source if search.has_hits() => {
        @wait_for(:sources_of(visit.lookup.place), node)
        @wait_for(node, previous)
      }

      // Paths that look for different names would wake one another if they shared this wait. So a
      // search that found nothing has its own, which is the one that isn't shared.
      :awaits_source => {
        @wait_for(:sources_of(visit.lookup.place), :waiter(by))
        @join_any_wait(node, previous)
      }

      // Most bindings lead to nothing that could grow, so they aren't worth a node.
      :settled => @join_any_wait(node, previous)
    }
  }
}

fn Waiting.wait_for(edit self, node: Node, waiter: Node) {
  @waiters.get_or_insert(node, Set()).add(waiter)
}

// Waits for the node only if something else already does.
fn Waiting.join_any_wait(edit self, node: Node, waiter: Node) {
  if edit @waiters.get(node) is some(waiters) { waiters.add(waiter) }
}

fn node_of(visit: Visit) -> Node {
  at = visit.lookup
  if visit.is_bound { :beyond(at.place) } else { :wildcards(at.place.scope, at.is_lexical) }
}

// Whether the links that a lookup went by could grow in this pass.
type Prospect =
  | wildcards      // It went by the scope's wildcards, which an import by path may add to.
  | awaits_source  // The name is bound by an import by path that has no source yet.
  | settled        // It's bound in other ways. An import with a source gets no more in this pass.

// It counts a private import wherever one might show, which at worst wakes a path in vain.
fn prospect_of(index: Index, visit: Visit) -> Prospect {
  if not visit.is_bound { return :wildcards }
  at = visit.lookup
  lacks_source = index.bindings.get(at.place) is some(links) and links.any(link => {
    link.by is some(by) and (at.is_lexical or link.is_exported) and not index.sourced.has(by)
  })

  if lacks_source { :awaits_source } else { :settled }
}

// Notes that an import has found a source.
pub fn Waiting.note_gain(edit self, given: PathImport) {
  for node in fed_by(given) {
    if @waiters.has(node) { @grown.push(node) }
  }
}

// Where a search would meet an import's links.
fn fed_by(given: PathImport) -> List<Node> {
  if given.binding is some(binding) { return [:sources_of(given.place(binding))] }
  inside: Node = :wildcards(given.scope, true)
  if given.is_exported { [inside, :wildcards(given.scope, false)] } else { [inside] }
}

// `suppliers_first` may walk every node that's awaited. So it's put off until searches have wasted
// this many lookups for each node, which keeps it a fraction of the time that they take. Otherwise
// a long chain of short searches would pay for a whole walk at each link. Any small number would
// do.
const lookups_per_reordered_node = 4

// Returns the imports that may find more than they did, which wait no longer.
internal fn Waiting.wake(edit self, imports: [PathImport]) -> List<Size> {
  proved require @is_within(imports.size)
  claim @is_within(imports.size) and every by in result { by < imports.size }

  is_worth_reordering = @wasted_lookups >= lookups_per_reordered_node * @waiters.size

  // Among cycles the new order is a guess, which may be worse than the imports' own, so the two
  // take turns.
  @is_reordered = is_worth_reordering and not @is_reordered
  if not @is_reordered { return @take_reached().keys().sorted() }

  @wasted_lookups = 0
  order = @suppliers_first(imports)
  woken = @take_reached()
  order.filter(by => woken.has(by))
}

// Removes and returns the imports whose searches led to where links were added.
fn Waiting.take_reached(edit self) -> Set<Size> {
  claim (old @stuck).has_all(result) and (old @stuck).has_all(@stuck)

  var reached = Set<Size>(), walk = replace(edit @grown, [])
  while walk.pop() is some(node) {
    decreases (@waiters.size, walk.size)

    if node is :waiter(by) and @stuck.swap_remove(by) { reached.add(by) }
    if @waiters.swap_remove(node) is some(waiters) { walk.append(waiters.keys()) }
  }

  reached
}

type WalkItem = enter(Node) | leave(by: Size)

// Returns the imports that the new links could help, each after those whose links it could use,
// cycles aside. So one round gets down a chain, however its files sort. That's the reverse of the
// order in which a depth-first walk leaves them.
fn Waiting.suppliers_first(self, imports: [PathImport]) -> List<Size> {
  proved require @is_within(imports.size)

  var unentered = Set.of(@waiters.keys()), unlisted = @stuck, left = List<Size>()
  var walk: List<WalkItem> = @grown.map(node => :enter(node))
  while walk.pop() is some(item) {
    invariant every node in unentered { @waiters.has(node) }
    invariant every by in unlisted { by < imports.size }
    decreases (unentered.size + unlisted.size, walk.size)

    match item {
      :leave(by) => left.push(by)
      :enter(:waiter(by)) => {
        if not unlisted.swap_remove(by) { continue }
        walk.push(:leave(by))
        for node in fed_by(imports[by]) { walk.push(:enter(node)) }
      }
      :enter(node) => {
        if not unentered.swap_remove(node) { continue }

        // An import often feeds the scope where it waits, so it's entered after all else there.
        waiters = @waiters[node].keys().sorted_by(waiter => waiter is not :waiter(_))
        for waiter in waiters { walk.push(:enter(waiter)) }
      }
    }
  }

  left.reversed()
}
