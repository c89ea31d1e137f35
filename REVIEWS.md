# Reviews

## 2027-01-06, of daeb308

I found no wrong answer and no panic. Three shapes of graph cost far more than README.md says, and one
of its instructions fails. Only the first two bugs are likely in ordinary use.

### What I tried
- 60,000 random graphs with cycles, paths, starts and two namespaces, through a program that adds the
  package. Answers, routes, ties, paths and the list all agreed with a model that I wrote apart from
  the tests' own, which left out clues. Shuffling the calls, repeating them and naming the importing
  scope as the start changed nothing, clues included.
- Optional and float scopes, with `none`, -0.0, infinity and NaN as starts, and the gaps below.
- Large graphs, changing one thing at a time. The figures are from `stet build`, with Text for all four
  types, and some were taken beside other runs.

### Bugs
1. **Imports whose paths are unbound make `build` take gigabytes.**
   - Input: `root` is nested in `ext`. It declares N modules, each nested in it, and re-exports
     everything from each by path. Each module imports five names from the path `std`, with no start.
     Nothing declares `std`, as when a dependency is missing or was left out of the graph.
   - Right: 5 × N faulty imports, at about the cost of the same graph with `std` declared in `ext`.
     README.md warns of the time that such wildcards take, but not of memory, and a faulty import
     should never stop a build (NOTES.md, rule 13).
   - Seen: the list has that many, but memory grows with about the square of N. I didn't try 10,000
     modules, for fear of running out. README.md's web of five re-exports in each file does the same,
     with 1 GB against 19 MB at 2,000 files.

     | N | `build`, and peak memory, with `std` | Without it |
     |-|-|-|
     | 1,000 | 0.3 s, 15 MB | 2.3 s, 264 MB |
     | 2,000 | 1.3 s, 17 MB | 10 s, 1 GB |
     | 4,000 | 5 s, 24 MB | 43 s, 3.3 GB |
     | 6,000 | 12 s, 40 MB | 99 s, 4.9 GB |

2. **Following README.md's advice on panics stops a caller's release.**
   - Input: README.md's own example, in a new program that adds the package, with `claim never panics`
     at the top of `main`.
   - Right: it's proved. README.md says "To rule them out for your types, write `claim never panics` in
     your function that calls the package."
   - Seen: `stet prove --thorough` says "It couldn't rule out a panic at sources.stet:81 (in
     `Found.add`)", and `stet release` fails. Six of seven smaller callers failed at that line too, with
     Int or Text, and with or without a path. The one that passed had Ints, one `declare` and one
     `resolve`. The next commit takes the advice out of README.md; put it back once it works.

3. **A chain of wildcards across files takes 0.2 s or 87 s, by how the files' names sort.**
   - Input: file 0 exports the module `m1`, and each module `m(i)` exports `m(i+1)`. Each file i, from 1
     to 999, re-exports everything from file i - 1 directly, and everything from the path `m(i)`.
   - Right: about the same time whatever the files are called. README.md gives a cube only for such a
     chain in one scope, and 19 s for 1,000.
   - Seen: `build` takes 0.2 s if the files sort in the chain's order, 71 s if they're shuffled, and 87 s
     if they sort backward (10 s for 500). Nothing is faulty.

4. **Many imports by path of one name, in one scope, make each unbound lookup cost their square.**
   - Input: `main` imports `x` by name from each of 100,000 different unbound paths. Resolve `x` once.
   - Right: well under a second, since README.md says that a reference takes time in proportion to what
     it can reach. With direct imports, the whole run takes 0.5 s.
   - Seen: 30 s, and 8 s for 50,000.
   - Starts make it a cube. `root` declares the module `time`, which exports a `time`. `pkg` is nested in
     `root`, and imports `time` from the path `time` once for each of its nested files, starting in that
     file. `faulty_imports` takes 3 s for 1,000 files, 22 s for 2,000, and 147 s and 6 GB for 4,000.

### For the owner to decide
Each of these is as README.md, NOTES.md or the last ticket's closing note has it, and could hurt a user.
- **A start opens another scope's private modules, with no report.** `lib` privately declares `secret`,
  whose body exports `key`. An unrelated `main` re-exports everything from the path `secret`, starting
  in `lib`. Then `main` exports `key`, and nothing is faulty. A compiler that lets its users write the
  start has to check privacy itself. This is the open question in NOTES.md.
- **A second start can break an import that worked.** `main` imports `time` from the path `time`, which
  finds the outer module. Give it again, starting in a scope nested in `main`, and both are faulty and
  `time` is unbound. The two clues read the same, since a clue has no start. Start the second in `root`
  instead, and the first is listed as faulty.
- **A mistyped re-export can silently bind a name to an outer declaration,** if it's reached through a
  wildcard. Only `faulty_imports` shows it, so a caller has to report that list.
- **The last ticket broke one way of reading the list.** The pattern `FaultyImport { call, fault }` no
  longer compiles without `..`. The ticket promised only that calls still work.
- **With an optional Scope type, `start: none` means no start,** and not the scope `none`. In my trial it
  bound a name to another declaration, with nothing faulty. `start: some(scope)` works, and the compiler
  refuses a bare variable. README.md doesn't mention it.

## 2027-01-06, of 1b9f9e9

A second look at the same code, where the review above didn't go. I found one new bug, and no wrong
answer or panic. I didn't run that review's bugs again.

### What I tried
- Clues and printing. 100,000 random graphs, with shuffled and repeated calls, under plain, caseless
  and reversed caseless orders. Answers, routes, paths, the printed list and a million clues agreed
  with a model of my own that lists every cycle-free route. It didn't judge spelling, or the order of
  equally near clues.
- 25,000 of those under orders on Text that get a few pairs wrong. Each one ended, with no panic.
- `stet release` of callers with types and orders of their own. One graph read by 64 tasks, and a
  builder used again after `build`. NaNs nested in tuples and lists, extreme integers, and odd text.
- A million declarations, a path of 100,000 parts, 300,000 repeats, and many ambiguous imports.

### Bugs
1. **A caller with ordinary types or orders of its own can't be released.**
   - Input: README.md's example, in a new program that adds the package, as test/importer.sh makes it,
     with any one of the changes below. Run `stet release`.
   - Right: it's released, as the unchanged example is. SPEC.md says that the user brings the types and
     the functions that compare them, and README.md asks only that an order be consistent. These are.
     The caller has no claim or `must` line.
   - Seen: each passes `stet check`, and prints the right answer under `stet build`. Then the release
     fails on a claim of the package's, so a user finds out only when it's time to ship. The last two
     failed again in fresh programs, and the first under `stet prove --thorough` too.

     | Change | Not proved |
     |-|-|
     | Interned names. Name is Int, with 0 for `pi` and 1 for `std`. The order is `by_text(_, _, ["pi", "std"])`, where `fn by_text(a: Int, b: Int, names: List<Text>) -> Bool { names[a] < names[b] }`. | core/imports.stet:96, at the step on building.stet:192 |
     | A declaration that holds a function, as a built-in would. Decl is `data Decl { id: Int, run: fn(Int) -> Int }`, and its order is `a.id < b.id`. | building.stet:182 |
     | Names ordered by `unicode.name_key(a) < unicode.name_key(b)`. Stet's guide says to compare names by that key. | building.stet:345 and core/ranking.stet:117 |

   - Thirteen other changes were released, and so was the demo. Some are very like those that failed:
     `names.get(a) else ""` for `names[a]`, declarations ordered by `keys[a] < keys[b]`, a Decl that holds
     a Map, a float or a frozen tree, and `unicode.lower` for `unicode.name_key`.

### For the owner to decide
Each of these follows README.md's rules, and could hurt a user.
- **A module that each file declares again makes the list take gigabytes.** `root` has N different
  declarations of `App`, which all own one scope, as with `namespace App` in each file. Each of N files
  imports five names from the path `App`. Every import is listed as ambiguous, though its source is in
  no doubt, and each entry holds all N rivals. `faulty_imports` takes 3 s and 1.6 GB for 1,000 files, and
  12 s and 6.5 GB for 2,000. If the files share one declaration, it's 15 ms and 15 MB. The Cost section
  doesn't warn of this.
- **A mistyped direct wildcard is never reported.** `import_all("main", "lbi", :private)` was meant for
  `lib`. Then `f` in `main` binds to the parent's `f` and not to `lib`'s, and `faulty_imports` is empty.
  A caller has to check for itself that such a source exists.
- **An ambiguous import can give a plain definition from the module that's hidden.** `main` sees one
  `util` through a wildcard, and another in its parent, and only the parent's has `f`. It imports
  everything from the path `util`. Then `f` is defined, though the path `util.f` is unbound at part 2.
  Only the list shows that something is wrong.
- **A scope can't import what's private to itself or to its parent.** If `m` privately declares `x`,
  re-exporting it from `m` as `y` is faulty, and that's JavaScript's `export { x as y }`. So is importing
  `x` from `m` in a scope nested in `m`, which is Rust's `use super::x`. That import also hides the `x`
  that the nested scope could see without it.
- **An import by name can't cover every namespace,** as Rust's `use lib::Point` does. Give it once for
  types and once for values, where `lib` has only the type, and the second is listed as faulty and makes
  an outer value `Point` unbound.
