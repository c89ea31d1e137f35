# scopegraph

Works out what each reference means, in a graph of scopes that nest, import from one another and
re-export, cycles included. Each reference gets one definition, an ambiguity that names the competing
declarations, or an unbound report. References and imports can be paths, such as `shapes.round.Circle`.

Add it to a Stet program with `stet add PATH/TO/scopegraph lang/scopegraph`.

```stet
import lang/scopegraph { Builder, Orders, Part, Reference, ascending }

fn main() {
  // Your types for scopes, namespaces, names and declarations, and how to compare each.
  var builder = Builder<Text, Text, Text, Int>.new(Orders {
    scope: ascending,
    namespace: ascending,
    name: ascending,
    declaration: ascending,
  })

  builder.declare("math", "value", "pi", 314, :exported)
  builder.import_all("prelude", "math", :exported)

  // `app` has a module `std`, whose body is the scope "prelude", and says `use std.*`.
  builder.declare("app", "module", "std", 1, :private)
  builder.own(1, "prelude")
  builder.import_all_by_path("app", [Part { namespace: "module", name: "std" }], :private)

  builder.nest("main", "app")
  graph = builder.build()
  for faulty in graph.faulty_imports() { Console.print("{faulty}") }

  match graph.resolve(Reference { scope: "main", namespace: "value", name: "pi" }) {
    :defined(found) => Console.print("{found.declaration} in {found.scope}, by {found.route}")
    :ambiguous(rivals) => Console.print("one of {rivals.map(rival => rival.declaration)}")
    :unbound(clues) => Console.print("unbound: {clues}")
  }
}
```

This prints `314 in math, by [out to app, through prelude.*, through math.*]`.
demo/main.stet is a longer program, which has types of its own and shows each kind of answer, paths,
an import that starts in another scope, and faulty imports.

### Releasing

A program that has nothing of its own to prove is released whatever its types and orders are, since
its release proves none of the package's claims. It may have tests, `require`, `where`, `tested claim`,
`must terminate` and `must only panic explicitly`. Two kinds of program may still be refused:

- **One that has a `claim`, an `invariant` or a `proved require` of its own,** even about something
  else. Stet then proves some of the package's claims again, for your types and orders. That fails
  for a declaration that holds a function and for an order that calls `unicode.name_key`, and may for
  others. Give the package just `Int` or `Text` with `ascending` instead: an id for each declaration,
  with the rest in a list of your own, and `unicode.name_key(name)` for each name. Or keep your types,
  and write `tested claim` for `claim`.
- **One that calls the package from a file that says `must not panic`.** Write
  `must only panic explicitly` there instead.

## Building a graph

A scope is any value of your scope type, such as a path or a syntax node's id. It needs no
introduction, so you can import a file before you've read it. Calls can come in any order, and
repeating one changes nothing.

| Call on a `Builder` | What it says |
|-|-|
| `nest(inner, outer)` | `outer` is the parent of `inner`. |
| `declare(scope, namespace, name, declaration, visibility)` | `scope` declares `name`. |
| `import_all(scope, source, visibility)` | A wildcard import, of all that `source` exports in every namespace. |
| `import_name(scope, namespace, name, source, source_name, visibility)` | In `scope`, `name` is what `source` exports as `source_name`. |
| `own(declaration, scope)` | The declaration owns `scope`, as a module owns its body. That doesn't nest the scope. |
| `import_all_by_path(scope, path, visibility, start)` | `import_all`, from the scope that the path's last part owns. You can leave `start` out. |
| `import_name_by_path(scope, namespace, name, path, source_name, visibility, start)` | `import_name`, from that scope, with or without a `start`. |
| `build()` | Returns the `Graph`. It fails if a scope has two parents or is inside itself, or else if one declaration owns two scopes, which it names. |

A visibility is `:private` or `:exported`. An exported import is a re-export, and what's said both
ways is exported.

Each function in `Orders` says whether one value comes before another, as `<` does, and `ascending`
is one for any type that has `<`. Two values are the same if neither comes first, so an order can
make names ignore case, or tell declarations apart by their ids alone. It has to be a consistent
order. `build` fails with `:order_not_strict` if it sees one contradict itself, as `<=` does, but it
can't notice every such mistake: `a.file < b.file and a.line < b.line` takes different declarations
for one, and hides their ambiguity. Compare tuples instead. `build` also fails that way if
`ascending` meets a value that is or holds a NaN, so compare those by an id or by their bits.

If two calls are the same under your orders but are spelled differently, the order of the calls may
choose which spelling an answer shows.

## The shadowing rules

A *route* starts in the reference's scope, goes out through any number of parents, then takes any
number of imports, and ends at a declaration of the name. After its first import it can use only
what's exported, and it can't go to a parent. It stays in the reference's namespace. It's
*cycle-free* if it never looks for the same name in the same scope twice.

A reference means the declarations that its cycle-free routes lead to, once these two rules, in this
order, have discarded the shadowed routes.

1. **A binding hides wildcards and parents.** A scope *binds* a name if it declares it or imports it
   by name, in that namespace. A route that looks for that name there can't go on through the scope's
   wildcard imports or its parent.
2. **Inner hides outer.** Of the routes that are left, only those with the fewest steps to a parent
   count.

So a scope's own names beat its wildcards, and its wildcards beat its parent. Nothing else shadows:

- Two wildcards that lead to different declarations are ambiguous, even if one route is longer. So
  are two bindings in one scope. A declaration that's reached by several routes counts once.
- A binding hides even when it's no use itself. A private one keeps importers from the name that its
  scope would have re-exported. An import by name that leads nowhere still hides its own scope's
  wildcards and parent, so a reference that has only that import to go by is unbound.
- That broken import hides nothing further off. If a wildcard leads to a mistyped re-export, the
  reference can still bind through another wildcard or a parent, with no clue. `faulty_imports` lists
  that re-export.

## Answers

| Call on a `Graph` | What it returns |
|-|-|
| `resolve(reference)` | What the name means in the scope. |
| `resolve_all(references)` | That answer for each one, in order. |
| `resolve_export(reference)` | What the scope exports under the name, as for `module.name`. |
| `resolve_path(scope, path)` | What each part of a path means. See Paths. |
| `faulty_imports()` | The imports to report. See Faulty imports. |

| `Answer` | What it holds |
|-|-|
| `:defined(definition)` | The `declaration`, the `scope` where it was found, and the `route`. |
| `:ambiguous(definitions)` | One of those for each competing declaration, in your order of declarations. |
| `:unbound(clues)` | Where the search met the name and stopped: `:not_exported(scope, name)`, `:broken_import(scope, name, source, source_name)`, or `:no_source(scope, name, path, source_name)` for an import whose path ends at no scope. It may be empty. |

A route is a list of `:parent(scope)`, `:import_all(scope)` and `:import_name(scope, name)`, each
with the scope that it arrives at. It's the shortest unshadowed route, and a tie goes to the one whose
scopes and names come first in your orders. Steps and clues can be printed, if your types can.

## Paths

A `NamePath` is a list of one or more `Part { namespace, name }`. The first part is resolved as a
reference is. Each later one is looked up among the exports of the scope that the part before owns,
and its route starts there. If your list may be empty, `NamePath.of(parts)` returns none for that.

| `PathAnswer` | What it holds |
|-|-|
| `:defined(definitions)` | One for each part. |
| `:stopped(stop)` | The `definitions` so far, the `part`, counting from 1, and the `reason`. |

The reason is `:ambiguous(rivals)`, `:unbound(clues)`, or `:owns_no_scope(declaration)` with parts
still to come. In that last case, the definitions include that part's own.

### Imports by path

An import's path starts in the importing scope, unless you name a start. The import acts, and shows
in routes, as an import of the scope that its last part owns. Its path may rely on other imports by
path, cycles included, and differs from a reference's in three ways:

1. **The import itself is left out** while its own path is followed. So importing `time` from the
   path `time` finds the outer `time`.
2. **Inner doesn't hide outer** for its first part, since a wildcard may itself be waiting for a path.
   If a wildcard and an outer scope offer different declarations, that part is ambiguous. A binding
   still hides wildcards and parents.
3. **An ambiguous part doesn't stop it.** It goes on from every rival that owns a scope, and imports
   from every scope that it ends at.

Imports whose sources could be found only through one another bring in nothing. An import by name
whose path ends at no scope still hides its scope's wildcards and parent.

### Where a path starts

Either kind of import by path can name any scope as its `start`. For `crate.shapes.*` in `main`, write
`builder.import_all_by_path("main", shapes, :private, start: "root")`, where `shapes` is the path.

- The first part is looked for in the start, and then in that scope's wildcards and parents.
- It may use what's private only in the importing scope and the scopes that it's nested in, at any
  depth. That goes for declarations, imports by name and wildcards. In any other scope it uses only
  what's exported, but can still go out to the parent. A private binding there still hides that scope's
  wildcards and parent, and leaves the clue `:not_exported`. A private wildcard there is passed over,
  with no clue.
- The import still belongs to the importing scope. It binds its name there, has the visibility that
  you gave it, and shows in routes with no sign of its start.
- Two imports that differ in their start are different imports. Naming the importing scope is the same
  as naming no start.
- A start that you've said nothing else about is an empty scope.

## Faulty imports

`faulty_imports()` lists each one once, in your order of the importing scopes, even if nothing uses
it. None of them fails the build. Each has a `fault`, the `start` of its path, and the `call` that gave
it, with its other arguments. `start` is none unless it's another scope than the importing one, and the
first part's routes begin there. An entry can be printed if your types can, as in
`main imports date from tmie.date starting in root, but part 1 is unbound`.

| `Fault` | When |
|-|-|
| `:bad_path(stop)` | A part of its path is ambiguous, is unbound or owns no scope, even the last. The stop is at the first such part. |
| `:no_such_export(source, source_name, clues)` | Otherwise, if it's an import by name, with or without a path, and its source exports nothing under that name. |

## Cost

`build` sorts what it was given. A reference then takes time in proportion to the part of the graph
that it can reach, counting all of those scopes' wildcard imports, plus the length of the routes in
its answer. It doesn't matter how many routes there are, or how often a call was repeated, and
nothing recurses. On one core, building a program of 210,000 scopes with few re-exports and resolving
a million references in it takes about a second. Building a scope that imports one name from 100,000
unbound paths, and resolving that name, takes 0.1 s (test/large.stet).

Nothing is kept from one reference to the next, so two shapes cost the square of their size:

- **Wildcards that reach most of the program.** With 20 references in each file, 1,000 files that all
  reach one another by re-exports take about 2 s, and 4,000 take 40 s. If one module re-exports every
  file and they all import it, 1,000 files take under a second, and 10,000 take 100 s.
- **Very deep nesting.** With 10,000 scopes each inside the last, and a reference in each to the
  outermost, the routes that `resolve_all` returns fill 800 MB. Call `resolve` and drop each route.

A path costs a reference for each part. `build` follows each import's path twice if none is ambiguous,
and again when it has had to wait for another import. `faulty_imports` follows each once more on every
call, and looks up each name that's imported. So 100,000 imports by path among 10,000 modules take
under a second to build and list, and a chain of 50,000 imports by name, in any order, takes less.

An import that waits goes after those that it needs. So a chain of 1,000 files, where each re-exports
the one before and a module that it finds there, takes 0.2 s whatever they're called
(test/naming.stet). Unbound paths take memory in proportion to the graph and their clues. If `root`
re-exports 4,000 modules, and each imports five names from a missing `std`, building and listing take
20 MB and 15 s, against 10 s with `std` (test/memory.stet).

An ambiguous import goes on from each rival. Those that it makes ambiguous in turn usually cost one
more pass over all of the paths, and at worst a pass each. These shapes cost more than their size too:

- **Wildcards that reach most of the program,** since a first part is looked for through all of its
  start's wildcards, unless that scope binds it. With five re-exports by path in each file, 1,000 files
  that all reach one another take 1.5 s to build and list, and 4,000 take 22 s. One scope with 10,000
  wildcards by path takes 15 s.
- **A chain of wildcards in one scope,** where each path needs the wildcard before, costs up to the
  cube of its length: 0.3 s for 300, and 12 s for 1,000. So can a chain of files that also import one
  another in cycles, unless their names sort in its order: up to 30 s for 1,000.
- **A chain of re-exports by name,** which the list follows from each link: 3 s for 10,000. If the
  chain is broken, each link's clues name all that come after it.

## What's proved

These hold for any calls on a `Builder`, if your orders are consistent.

**Building**

- `build` fails just when a scope has two parents or is inside itself, or a declaration owns two
  scopes. The scopes that it names have that fault.
- Otherwise the graph holds what your calls said, and nothing else. Repeating a call gives a search
  nothing more to follow.

**References** (`resolve`, `resolve_all` and `resolve_export`)

- An answer has just the declarations that are left after following every cycle-free route and
  discarding the shadowed ones. Each comes once, in your order.
- Each route that it shows is really there, and ends at that declaration, in the scope that's given
  with it. The route isn't shadowed, has no cycle and is a shortest one.
- A route stays in its namespace, and uses nothing private after an import.
- Each clue names a real binding in the reference's namespace. For `:not_exported` it's private, for
  `:broken_import` it's that import, and for `:no_source` its path ends at no scope. That the clues
  explain why the reference is unbound, and that none is missing, is only tested.

**Paths and faulty imports**

- `resolve_path` gives each part's one definition. If it stops, its reason is true.
- An import by path imports from just the scopes that its path ends at, from its start and under the
  three rules of "Imports by path" and the limit on what's private. No source is found only by way of
  itself.
- Wherever a path starts, each import and declaration that it uses in a scope that the importer isn't
  inside is exported. That limit takes nothing from a path that starts in or around the importer.
- Imports that differ in their start are different imports. Naming the importing scope gives the same
  import as naming no start.
- `faulty_imports` leaves out no faulty import. Each entry is an import that you gave, with a fault
  that's true of it, and has its start just if that's another scope.
- An import by path that isn't listed has one source: the scope that its path leads to as a reference
  in its start. That reference ignores the import itself, and may use what's private only in the
  importing scope and those that it's nested in. The other imports keep their sources.

**Even if your orders contradict themselves**

- Building, resolving and listing always end and never panic, provided that your orders do the same
  and that memory lasts.
- One search makes at most 2 × scopes × names lookups, and no import gets the same source twice.

For `Int`, `F64` and `(Int, F64)`, `ascending` follows `<` and never takes two unequal values for one.

The claims are on the public calls. They're worded in guarantees.stet and path_guarantees.stet, and the
rules that they refer to are in core/rules.stet and core/path_rules.stet.

### Where the proofs stop

- **Time and memory.** Beyond that bound on one search, neither is proved. The figures under Cost are
  measurements, and REVIEWS.md has graphs that take minutes or gigabytes.
- **The order of calls.** That reordering or repeating calls, or adding another namespace, changes no
  answer is proved of the shadowing rules (core/consequences.stet). That two whole builds agree is only
  tested.
- **Spelling.** If your orders count two values as the same, the proofs don't say which one is shown.
- **Your own types.** The search is proved for every caller. The code that handles your types is proved
  only for the demo's types, and for `Int` sorted by any table of keys (proved.stet). Not panicking is
  also proved for `Int` under orders that contradict themselves.
- **Proving that your program can't panic.** `stet add` reports 10 calls of `panic` and 30 guards in the
  package. For the types that were proved, none of them can be set off. For yours, they're checked at
  run time. `claim never panics` on a function of yours that calls `build` usually can't be proved
  today (REVIEWS.md). See Releasing too.

## What's only tested

- Which of two equally short routes is shown. That the clues are just those where the reference's
  routes stopped, and their order. Whole answers are compared with a model that lists every
  cycle-free route (tests/model.tests).
- That the order of building changes no answer, route, clue or failure, that one namespace has no
  effect on another, and which fault `build` reports if there are several (tests/laws.tests).
- That answers, routes, clues and failures don't depend on the order of building under reversed
  orders, or orders that count different values as the same, and how a definition is spelled then
  (tests/orders.tests).
- That the list has each import once, and its order. Answers, paths and the list are compared with a
  model that follows every path again until nothing changes (tests/path_model.tests).
- That order, repeats, spelling and naming the importing scope as the start change no answer in a graph
  with paths (tests/path_laws.tests), and which scopes `build` names if declarations own several
  (tests/owning.tests).
- That a NaN is refused (tests/ascending.tests).
- Printing, large graphs and repeats (test/large.stet), the memory that unbound paths take
  (test/memory.stet), and that files' names don't decide a chain's time (test/naming.stet).
- That a program which adds the package can be released, and proves none of its claims unless it has
  one of its own (test/importer.sh).
