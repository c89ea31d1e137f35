# Notes

## Open questions about the spec
None.

## Rules that must always hold
1. A reference gets just the declarations that are left after following every cycle-free route and
   discarding the shadowed ones: one is a definition, several are an ambiguity, none is unbound. A
   declaration that I can reach by two routes counts once.
2. Building and resolving always end and never crash my program, however the imports and their paths
   loop, and even if my orders contradict themselves.
3. Reordering or repeating my calls never changes an answer, the route that it shows, or the list of
   faulty imports, and a repeat doesn't make a reference slower. The spelling of values that my orders
   count as the same is no part of those.
4. A name in one namespace never hides one in another.
5. What I keep private is never reached through an import, or by the path of an import from outside
   its scope, wherever that path starts.
6. An answer never says something false about my graph. Each route is really there and leads to its
   declaration, and each clue is true.
7. An import by path that isn't listed as faulty imports from just the scope that its path leads to
   as a reference in its start, with that import left out. Like the import, that reference may use
   what's private only in the importing scope and those that it's nested in. The other imports keep
   their sources in that comparison.
8. Imports whose sources could be found only through one another bring in nothing.
9. A faulty import never fails the build.
10. Naming the importing scope as the start is the same as naming no start.
11. If I have nothing of my own to prove, my types and consistent orders never decide whether I can
    release. README.md says which other callers may be refused, and what they can write instead.

## Other rules that a user would notice
- Resolving in a scope that the builder never heard of isn't an error. That scope is empty, also as a
  path's start.
- A failure of `build` may use any call's spelling of its scope.
- Clues come each once, nearest first: by steps out to a parent, and then by the route's length. A
  private wildcard import leaves no clue for a reference.
- Under `ascending`, a reference that holds a NaN is unbound.
- If the nesting has several faults, `build` reports one, and a scope with two parents comes before a
  loop. If several declarations each own several scopes, it reports the first declaration's first two.
- A declaration may own a scope without being declared anywhere, and several may own one scope.
- Two imports whose paths differ are different imports, even if they end at one scope, so each can rely
  on the other.
- An import by name whose path ends at a scope leaves the clues that an import of that scope would.
  Each one whose path ends at none leaves a clue of its own, which has the path's names but not their
  namespaces or its start, so two such clues can look alike.
- The rivals and clues of a faulty import's path are those of the graph with that import left out. Each
  rival has the route with the fewest steps to a parent, and the shortest of those.
- An import by name isn't faulty just because what its source exports is ambiguous.
- Within a scope, faulty imports straight from a scope come first, then wildcards by path, and then
  imports by name and path. Each kind is in the order of its namespaces, names and sources, and then
  of its starts, where an import that names none starts in its own scope.
