# Notes

## Open questions about the spec
- **Does an import by name that leads nowhere still shadow?** The spec leaves the rules to us. Here it
  does, and the reference is unbound. Falling through would quietly bind a mistyped import to some
  other declaration.
- **Should a broken re-export shadow for its importers too?** Here it doesn't. If `main` imports
  `lib.*`, `lib` re-exports a mistyped `x`, and `main`'s parent declares `x`, then `main` quietly gets
  the parent's. The alternative is to leave it unbound, so that one typo in a library hides that name
  in all of its importers.
- **How large can a web of re-exports be?** The spec gives no sizes. Here each reference is searched
  afresh, so thousands of files that all include one another take minutes (README.md, Cost). The
  alternative is to share work between references, which needs more memory and a new search and proof.
- **Is a value's spelling part of the answer?** Here it isn't. If names ignore case and `main` imports
  both `Lib` and `LIB`, the route shows whichever came first. The orders can't tell the two apart, so
  the alternative is to ask the user for a second, finer order.
- **What is a cycle, once an import can rename?** Here a route is cycle-free if it never looks for the
  same name in the same scope twice. It may come back to a scope for another name.
- **Who names the scopes?** The spec lists three types that the user brings. Here the user brings a
  fourth, for scopes. Ids handed out by the package would depend on the order of building, and so
  would the choice between two equally short routes.

## Rules that must always hold
1. A reference gets just the declarations that are left after following every cycle-free route and
   discarding the shadowed ones: one is a definition, several are an ambiguity, none is unbound.
2. Resolution always ends, however the imports loop.
3. The order in which I build the graph never changes an answer, or the route that it shows, apart
   from the spelling of values that my orders count as the same.
4. A declaration that I can reach by two routes counts once.
5. A name in one namespace never hides one in another.
6. What I keep private is never reached through an import.
7. The route that an answer shows is really there, and leads to that declaration.
8. Building and resolving never crash my program, even if my orders contradict themselves.
9. A clue never says something false about my graph.
10. Repeating a call changes no answer, and doesn't make a reference slower.

## Other rules that a user would notice
- A scope that the builder never heard of is empty. Importing it or resolving in it isn't an error.
- A definition or a clue spells each value as the call that it came from did. If two calls are the
  same under the user's orders but are spelled differently, either spelling may show, and the order of
  building may choose it. If one is private and the other exported, the exported one shows. A failure
  of `build` may use any call's spelling of its scope.
- Clues come each once, nearest first: by steps out to a parent, and then by the route's length. A
  private wildcard import leaves no clue.
- Under `ascending`, a reference that holds a NaN is unbound.
- If the nesting has several faults, `build` reports one, and a scope with two parents comes before a
  loop.
