# Notes

## Open questions about the spec
None.

## Rules that must always hold
1. A reference gets just the declarations that are left after following every cycle-free route and
   discarding the shadowed ones: one is a definition, several are an ambiguity, none is unbound.
2. Building and resolution always end, however the imports and their paths loop.
3. The order in which I build the graph never changes an answer, the route that it shows, or the list
   of faulty imports. The spelling of values that my orders count as the same is no part of those.
4. A declaration that I can reach by two routes counts once.
5. A name in one namespace never hides one in another.
6. What I keep private is never reached through an import. Nor is it reached by an import from outside
   its scope, wherever that import's path starts.
7. The route that an answer shows is really there, and leads to that declaration.
8. Building and resolving never crash my program, even if my orders contradict themselves.
9. A clue never says something false about my graph.
10. Repeating a call changes no answer and no list, and doesn't make a reference slower.
11. An import by path that isn't listed as faulty imports from just the scope that its path leads to
    as a reference in its start, that import aside. Like the import, that reference may use what's
    private only in the importing scope and those that it's nested in. The other imports keep their
    sources in that comparison.
12. Imports whose sources could be found only through one another bring in nothing.
13. A faulty import never fails the build.
14. A graph without paths answers as it did before there were paths, and as fast.
15. Naming the importing scope as the start is the same as naming no start.
16. Calls that name no start work as I wrote them before there were starts, with the same answers, and
    as fast.
17. If I have nothing of my own to prove, my types and consistent orders never decide whether I can
    release. README.md says which other callers may be refused, and what they can write instead.

## Other rules that a user would notice
- A scope that the builder never heard of is empty. Importing it or resolving in it isn't an error.
- A definition or a clue spells each value as the call that it came from did. If two calls are the
  same under the user's orders but are spelled differently, either spelling may show, and the order of
  building may choose it. If one is private and the other exported, the exported one shows. A failure
  of `build` may use any call's spelling of its scope.
- Clues come each once, nearest first: by steps out to a parent, and then by the route's length. A
  private wildcard import leaves no clue.
- Under `ascending`, a reference that holds a NaN is unbound.
- If the nesting has several faults, `build` reports one, and a scope with two parents comes before a
  loop. If several declarations each own several scopes, it reports the first declaration's first two.
- A declaration may own a scope without being declared anywhere, and several may own one scope.
- Two imports by path are the same import if they differ only in visibility. Two whose paths or starts
  differ are different imports, even if they end at one scope, so each can rely on the other.
- An import by name whose path ends at a scope leaves the clues that an import of that scope would.
  Each one whose path ends at none leaves a clue of its own, which has the path's names but not their
  namespaces or its start, so two such clues can look alike.
- The rivals and clues of a faulty import's path are those of the graph with that import left out. Each
  rival has the route with the fewest steps to a parent, and the shortest of those.
- An import by name isn't faulty just because what its source exports is ambiguous.
- Within a scope, faulty imports straight from a scope come first, then wildcards by path, and then
  imports by name and path. Each kind is in the order of its namespaces, names and sources, and then
  of its starts, where an import that names none starts in its own scope.
