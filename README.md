# scopegraph

This package works out which declaration each use of a name refers to. A compiler can use it to bind
variables across modules, and a schema tool to link definitions among files that include each other.

You describe your program in these terms:

- A *scope* is a place that holds names, such as a file, a module or a function's body. A scope may be
  nested in another, which is its *parent*.
- A *declaration* is what a name stands for. A scope either keeps it private or exports it.
- An *import* brings in what another scope exports, either one name or, as a *wildcard*, all of them.
  An import that's exported in turn is a *re-export*. Imports may form cycles.
- A *namespace* keeps kinds of name apart, so that a type and a value can share a name.
- A *reference* is a use of a name in a scope.

Each reference then gets one definition, an ambiguity that names the competing declarations, or a
report that it's unbound.

## Resolving a name

Add the package to a Stet program with `stet add PATH/TO/scopegraph lang/scopegraph`. Describe your
scopes to a `Builder`, call `build`, report the faulty imports, and then resolve each reference.

```stet
import lang/scopegraph { Builder, Orders, Part, Reference, ascending }

fn main() {
  // Your types for scopes, namespaces, names and declarations, and how to compare each.
  var builder = Builder<Text, Text, Text, Int>.new(Orders {
    scope: ascending,
    namespace: ascending,
    name: ascending,
    declaration: ascending,
  })

  // `math` declares `pi`, and `prelude` re-exports all that `math` exports.
  builder.declare("math", "value", "pi", 314, :exported)
  builder.import_all("prelude", "math", :exported)

  // `app` has a module `std`, whose body is the scope "prelude", and says `use std.*`.
  builder.declare("app", "module", "std", 1, :private)
  builder.own(1, "prelude")
  builder.import_all_by_path("app", [Part { namespace: "module", name: "std" }], :private)

  // `main` is a function in `app`.
  builder.nest("main", "app")

  // A faulty import doesn't fail the build, so report each one.
  graph = builder.build()
  for faulty in graph.faulty_imports() { Console.print("{faulty}") }

  // What does `pi` mean in `main`?
  match graph.resolve(Reference { scope: "main", namespace: "value", name: "pi" }) {
    :defined(found) => Console.print("{found.declaration} in {found.scope}, by {found.route}")
    :ambiguous(rivals) => Console.print("one of {rivals.map(rival => rival.declaration)}")
    :unbound(clues) => Console.print("unbound: {clues}")
  }
}
```

This prints `314 in math, by [out to app, through prelude.*, through math.*]`.

**Always report `faulty_imports`.** A faulty import never fails the build, and a reference can still
get a plain definition through it or in spite of it. For example, a mistyped re-export can leave a
name bound to an outer declaration. Only that list shows that something is wrong.

demo/main.stet is a longer program. It has types of its own, and shows each kind of answer, paths, an
import that starts in another scope, and faulty imports.

## Building a graph

A scope is any value of your scope type, such as a path or a syntax node's id. It needs no
introduction, so you can import a file before you've read it. Calls can come in any order, and
repeating one changes nothing.

| Call on a `Builder` | What it says |
|-|-|
| `nest(inner, outer)` | `outer` is the parent of `inner`. |
| `declare(scope, namespace, name, declaration, visibility)` | `scope` declares `name`. |
| `import_all(scope, source, visibility)` | A wildcard import, of all that `source` exports in every namespace. |
| `import_name(scope, namespace, name, source, source_name, visibility)` | In `scope`, `name` is what `source` exports as `source_name`. |
| `own(declaration, scope)` | The declaration owns `scope`, as a module owns its body. That doesn't nest the scope. |
| `import_all_by_path(scope, path, visibility, start)` | `import_all`, from the scope that the path's last part owns. You can leave `start` out. |
| `import_name_by_path(scope, namespace, name, path, source_name, visibility, start)` | `import_name`, from that scope, with or without a `start`. |
| `build()` | Returns the `Graph`. It fails if a scope has two parents or is inside itself, or else if one declaration owns two scopes, which it names. |

A visibility is `:private` or `:exported`, and what's said both ways is exported. `import_all` and
`import_name` are called *direct* imports, since they name their source and need no path.

### Orders

Each function in `Orders` says whether one value comes before another, as `<` does, and `ascending`
is one for any type that has `<`. Two values are the same if neither comes first, so an order can
make names ignore case, or tell declarations apart by their ids alone. It has to be a consistent
order. `build` fails with `:order_not_strict` if it sees one contradict itself, as `<=` does, but it
can't notice every such mistake: `a.file < b.file and a.line < b.line` takes different declarations
for one, and hides their ambiguity. Compare tuples instead. `build` also fails that way if
`ascending` meets a value that is or holds a NaN, so compare those by an id or by their bits.

An answer spells each value as the call that it came from did. If two calls are the same under your
orders but are spelled differently, the order of the calls may choose which spelling shows. If one is
private and the other exported, the exported one shows.

## The shadowing rules

A *route* starts in the reference's scope, goes out through any number of parents, then takes any
number of imports, and ends at a declaration of the name. After its first import it can use only
what's exported, and it can't go to a parent. It stays in the reference's namespace. It's
*cycle-free* if it never looks for the same name in the same scope twice.

A reference means the declarations that its cycle-free routes lead to, once these two rules, in this
order, have discarded the shadowed routes.

1. **A binding hides wildcards and parents.** A scope *binds* a name if it declares it or imports it
   by name, in that namespace. A route that looks for that name there can't go on through the scope's
   wildcard imports or its parent.
2. **Inner hides outer.** Of the routes that are left, only those with the fewest steps to a parent
   count.

So a scope's own names beat its wildcards, and its wildcards beat its parent. Nothing else shadows:

- Two wildcards that lead to different declarations are ambiguous, even if one route is longer. So
  are two bindings in one scope. A declaration that's reached by several routes counts once.
- A binding hides even when it's no use itself. A private one keeps importers from the name that its
  scope would have re-exported. An import by name that leads nowhere still hides its own scope's
  wildcards and parent, so a reference that has only that import to go by is unbound.
- That broken import hides nothing further off. If a wildcard leads to a mistyped re-export, the
  reference can still bind through another wildcard or a parent, with no clue. `faulty_imports` lists
  that re-export.

## Answers

| Call on a `Graph` | What it returns |
|-|-|
| `resolve(reference)` | What the name means in the scope. |
| `resolve_all(references)` | That answer for each one, in order. |
| `resolve_export(reference)` | What the scope exports under the name, as for `module.name`. |
| `resolve_path(scope, path)` | What each part of a path means. See Paths. |
| `faulty_imports()` | The imports to report. See Faulty imports. |

| `Answer` | What it holds |
|-|-|
| `:defined(definition)` | The `declaration`, the `scope` where it was found, and the `route`. |
| `:ambiguous(definitions)` | One of those for each competing declaration, in your order of declarations. |
| `:unbound(clues)` | The *clues*, which say where the search met the name and stopped: `:not_exported(scope, name)`, `:broken_import(scope, name, source, source_name)`, or `:no_source(scope, name, path, source_name)` for an import whose path ends at no scope. It may be empty. |

A route shows the way from the reference to its declaration. It's a list of `:parent(scope)`,
`:import_all(scope)` and `:import_name(scope, name)`, each with the scope that it arrives at. It's the
shortest unshadowed route, and a tie goes to the one whose scopes and names come first in your orders.
Steps and clues can be printed, if your types can.

## Paths

A path such as `shapes.round.Circle` is a `NamePath`, which is a list of one or more
`Part { namespace, name }`. If your list may be empty, `NamePath.of(parts)` returns none for that.

`resolve_path` resolves the first part as it would a reference. It looks up each later part among the
exports of the scope that the part before owns, and that part's route starts there.

| `PathAnswer` | What it holds |
|-|-|
| `:defined(definitions)` | One for each part. |
| `:stopped(stop)` | The `definitions` so far, the `part`, counting from 1, and the `reason`. |

The reason is `:ambiguous(rivals)`, `:unbound(clues)`, or `:owns_no_scope(declaration)` with parts
still to come. In that last case, the definitions include that part's own.

### Imports by path

An import by path finds its source by following a path, and then acts as a direct import of that
source. Routes show it that way too. Paths may rely on other imports by path, in any order and in
cycles.

An import's path is followed by these rules:

1. **It begins in a scope that's called its *start*.** That's the importing scope, unless you name
   another. For `crate.shapes.*` in `main`, write
   `builder.import_all_by_path("main", shapes, :private, start: "root")`, where `shapes` is the path.
2. **The import itself is left out.** So importing `time` from the path `time` finds the outer `time`.
3. **The first part is looked for from the start outward,** in each scope and its wildcards, up to the
   first scope that binds the name. Every declaration that's found on the way counts, since a wildcard
   may itself be waiting for a path. So if a wildcard and an outer scope offer different declarations,
   the part is ambiguous.
4. **The first part may use what's private in the importing scope and the scopes that it's nested in.**
   In any other scope on the way out, it uses only what's exported. A private binding there still
   hides that scope's wildcards and parent, and leaves the clue `:not_exported`. A private wildcard
   there is passed over, with no clue.
5. **Each later part is looked up among the exports** of the scope that the part before owns.
6. **The path goes on from every declaration that a part finds,** if it owns a scope. The import takes
   from every scope that the path ends at. So an ambiguous path still imports, and is listed as faulty.

An import whose path ends at no scope brings in nothing, and so do imports whose sources could be found
only through one another. An import by name binds its name even then, so it hides its scope's wildcards
and parent.

The start decides only where the path begins. The import still belongs to the importing scope, with
the visibility that you gave it, and routes show no sign of the start. Two imports that differ in
their start are different imports, but naming the importing scope is the same as naming no start.

## Faulty imports

`faulty_imports()` lists each faulty import once, in your order of the importing scopes, even if
nothing uses it. Each has a `fault`, the `start` of its path, and the `call` that gave it, with its
other arguments. `start` is none unless it's another scope than the importing one, and the first
part's routes begin there. An entry can be printed if your types can, as in
`main imports date from tmie.date starting in root, but part 1 is unbound`.

| `Fault` | When |
|-|-|
| `:bad_path(stop)` | A part of its path is ambiguous, is unbound or owns no scope, even the last. The stop is at the first such part. |
| `:no_such_export(source, source_name, clues)` | Otherwise, if it's an import by name, with or without a path, and its source exports nothing under that name. |

## Limits

- **A mistyped direct wildcard is never reported.** A scope needs no introduction, so
  `import_all("main", "lbi", :private)` just imports an empty one. Check for yourself that the source
  exists, or use `import_all_by_path`, whose mistakes are listed.
- **A scope can't import its own or its parent's private names,** as JavaScript's `export { x as y }`
  and Rust's `use super::x` do. An import sees only exports, so such an import is faulty, and it also
  hides the name that the scope would have seen without it. Call `declare` instead, with the same
  declaration and the new name. A nested scope that keeps the name needs no call at all.
- **An import by name covers one namespace,** where Rust's `use lib::Point` covers them all. If you
  give it once for each, it's faulty in those where the source lacks the name, and hides an outer name
  there. To avoid that, build once to see where it's faulty, and then build again without those calls.
- **Two imports of one name with different starts can break each other.** Each is left out only of its
  own path. So if `main` imports `time` from the path `time` twice, and both paths pass through `main`,
  each stops at the other's binding. Give such an import once, with one start.
- **`start: none` means no start, even if your scope type is optional.** To start in the scope `none`,
  put it in a variable of your scope type, and write `start: some(scope)`.
- **A module that each file declares again should share one declaration.** Otherwise each import from
  it is listed as ambiguous, and each entry holds every rival. With five imports from it in each of
  1,000 files, the list takes 1.6 GB.
- **Paths that wait for the same imports by name take memory for each pair.** Say that 4,000 files
  find `core` through one hub, which re-exports 4,000 later-sorting files that each re-export `core`
  by path. That run takes 930 MB, with nothing faulty. It takes a few megabytes if those re-exports
  are direct, or if the files' paths start in the scope that declares `core`.

## Cost

An ordinary program is quick. On one core, it takes about a second to build a graph of 210,000 scopes
with few re-exports, and resolve a million references in it. It takes less than that to build and list
100,000 imports by path among 10,000 modules.

A reference takes time in proportion to the part of the graph that it can reach, plus the length of the
routes in its answer. It doesn't matter how many routes there are, or how often a call was repeated.
Nothing is kept from one reference to the next, and nothing recurses.

A path costs a reference for each part. `build` usually follows each import's path twice, and more
often if the path is ambiguous or has had to wait for another import. `faulty_imports` follows each
path again on every call, so keep its result.

A few shapes of graph cost the square of their size, or more:

| Shape | Why it's costly | For example |
|-|-|-|
| Wildcards reach most of the program. | Each reference, and each path's first part, searches all that they reach. | 4,000 files that all reach one another, with 20 references each, take 40 s. |
| Scopes are nested very deeply. | The routes are long. Call `resolve` and drop each route, in place of `resolve_all`. | A reference in each of 10,000 nested scopes fills 800 MB. |
| Each wildcard's path needs the wildcard before, in one scope or among files that also form cycles. | The paths are followed again for each link, which can cost the cube. | A chain of 1,000 takes 12 s in one scope, and up to 30 s among cycles. |
| Each path needs the import before, and reaches it through a direct import by name. | Every path may be followed again for each link. | A chain of 4,000 takes 6 s. |
| Re-exports by name form a long chain. | `faulty_imports` follows the chain from each link. If it's broken, each link's clues name all that come after. | A chain of 10,000 takes 3 s. |

## Releasing a program that uses it

A program that has nothing of its own to prove is released whatever its types and orders are, since
its release proves none of the package's claims. It may have tests, `require`, `where`, `tested claim`,
`must terminate` and `must only panic explicitly`. Two kinds of program may still be refused:

- **One that has a `claim`, an `invariant` or a `proved require` of its own,** even about something
  else. Stet then proves some of the package's claims again, for your types and orders. That fails
  for a declaration that holds a function and for an order that calls `unicode.name_key`, and may for
  others. Give the package just `Int` or `Text` with `ascending` instead: an id for each declaration,
  with the rest in a list of your own, and `unicode.name_key(name)` for each name. Or keep your types,
  and write `tested claim` for `claim`.
- **One that calls the package from a file that says `must not panic`.** Write
  `must only panic explicitly` there instead.

## What's proved

These hold for any calls on a `Builder`, if your orders are consistent.

**Building**

- `build` fails just when a scope has two parents or is inside itself, or a declaration owns two
  scopes. The scopes that it names have that fault.
- Otherwise the graph holds what your calls said, and nothing else. Repeating a call gives a search
  nothing more to follow.

**References** (`resolve`, `resolve_all` and `resolve_export`)

- An answer has just the declarations that are left after following every cycle-free route and
  discarding the shadowed ones. Each comes once, in your order.
- Each route that it shows is really there, and ends at that declaration, in the scope that's given
  with it. The route isn't shadowed, has no cycle and is a shortest one.
- A route stays in its namespace, and uses nothing private after an import.
- Each clue names a real binding in the reference's namespace. For `:not_exported` it's private, for
  `:broken_import` it's that import, and for `:no_source` its path ends at no scope. That the clues
  explain why the reference is unbound, and that none is missing, is only tested.

**Paths and faulty imports**

- `resolve_path` gives each part's one definition. If it stops, its reason is true.
- An import by path imports from just the scopes that its path ends at, under the rules of "Imports by
  path". No source is found only by way of itself.
- Wherever a path starts, each import and declaration that it uses in a scope that the importer isn't
  inside is exported. That limit takes nothing from a path that starts in or around the importer.
- Imports that differ in their start are different imports. Naming the importing scope gives the same
  import as naming no start.
- `faulty_imports` leaves out no faulty import. Each entry is an import that you gave, with a fault
  that's true of it, and has its start just if that's another scope.
- An import by path that isn't listed has one source: the scope that its path leads to as a reference
  in its start. That reference ignores the import itself, and may use what's private only in the
  importing scope and those that it's nested in. The other imports keep their sources.

**Even if your orders contradict themselves**

- Building, resolving and listing always end and never panic, provided that your orders do the same
  and that memory lasts.
- One search makes at most 2 × scopes × names lookups, and no import gets the same source twice.

For `Int`, `F64` and `(Int, F64)`, `ascending` follows `<` and never takes two unequal values for one.

The claims are on the public calls. They're worded in guarantees.stet and path_guarantees.stet, and the
rules that they refer to are in core/rules.stet and core/path_rules.stet.

### Where the proofs stop

- **Time and memory.** Beyond that bound on one search, neither is proved. The figures under Limits and
  Cost are measurements.
- **The order of calls.** That reordering or repeating calls, or adding another namespace, changes no
  answer is proved of the shadowing rules (core/consequences.stet). That two whole builds agree is only
  tested.
- **Spelling.** If your orders count two values as the same, the proofs don't say which one is shown.
- **Your own types.** The search is proved for every caller. The code that handles your types is proved
  only for the demo's types, and for `Int` sorted by any table of keys (proved.stet). Not panicking is
  also proved for `Int` under orders that contradict themselves.
- **Proving that your program can't panic.** `stet add` reports 7 calls of `panic` and 27 guards in
  the package. For the types that were proved, none of them can be set off. For yours, they're checked
  at run time. `claim never panics` on a function of yours that calls `build` usually can't be proved
  today. See "Releasing a program that uses it" too.

## What's only tested

- Tests check which of two equally short routes is shown, that the clues are just those where the
  reference's routes stopped, and their order. They compare whole answers with a model that lists every
  cycle-free route (tests/model.tests).
- They check that the order of building changes no answer, route, clue or failure, that one namespace
  has no effect on another, and which fault `build` reports if there are several (tests/laws.tests).
- They check the same for the order of building under reversed orders, and under orders that count
  different values as the same, and how a definition is spelled then (tests/orders.tests).
- They check that the list has each import once, and its order. They compare answers, paths and the
  list with a model that follows every path again until nothing changes (tests/path_model.tests).
- They check that order, repeats, spelling and naming the importing scope as the start change no answer
  in a graph with paths (tests/path_laws.tests), and which scopes `build` names if declarations own
  several (tests/owning.tests).
- They check that a NaN is refused (tests/ascending.tests), how answers print (tests/printing.tests),
  and the answers that Limits describes (tests/limits.tests).
- Scripts check large graphs and repeats (test/large.stet), the memory that unbound paths take
  (test/memory.stet), and that files' names don't decide a chain's time (test/naming.stet).
- A script checks that the example above runs as shown, and that a program which adds the package can
  be released, and proves none of the package's claims unless it has one of its own
  (test/importer.sh).
