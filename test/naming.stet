// Builds chains of files whose names sort in different orders, and checks that they take about as
// long.

import random
import ./numbers { Numbers, at, declare_module, new_builder, path, root }

type Naming = forward | backward | shuffled

// How a file comes to see what the one before it exports.
type Link = direct | by_path | through_index | among_others

// What else there is to a file's import by path.
type Extra = nothing | found_import | unbound_import | nested_importer

const length = 1000
const prelude = -2

// The module that the file at this place in the chain imports from.
fn m(place: Int) -> Int { length + place }

fn file_names(naming: Naming) -> List<Int> {
  var files = List.filled_by(length, place => place), rng = random.new(1)
  match naming {
    :forward => {}
    :backward => files.reverse()
    :shuffled => rng.shuffle(edit files)
  }

  files
}

// Each file sees the one before, and re-exports a module that it can find only through that one.
fn chain(files: [Int], link: Link, extra: Extra) -> Numbers {
  var builder = new_builder(), rng = random.new(2)
  declare_module(edit builder, files[0], m(1))
  for place in 1..length {
    (file, before) = (files[place], files[place - 1])
    declare_module(edit builder, m(place), m(place + 1))
    match link {
      :direct => builder.import_all(file, before, :exported)
      :by_path => {
        declare_module(edit builder, root, before)
        builder.import_all_by_path(file, path([before]), :exported, start: root)
      }
      :through_index => {
        index = 3 * length + place
        builder.import_all(file, index, :private)
        for source in [before, index - 1] { builder.import_all(index, source, :exported) }
      }
      :among_others => for source in [before, files[rng.below(place)], files[rng.below(place)]] {
        builder.import_all(file, source, :exported)
      }
    }

    var importer = file
    match extra {
      :nothing => {}
      :found_import => {
        declare_module(edit builder, root, prelude)
        builder.import_all_by_path(file, path([prelude]), :exported, start: root)
      }
      :unbound_import => builder.import_all_by_path(file, path([prelude]), :exported)
      :nested_importer => {
        importer = 5 * length + file
        builder.nest(importer, file)
        builder.import_all(file, importer, :exported)
      }
    }

    builder.import_all_by_path(importer, path([m(place)]), :exported)
  }

  builder
}

// Returns none if an answer is wrong.
fn time_to_build(naming: Naming, link: Link, extra: Extra) -> Duration? {
  files = file_names(naming)
  start = Clock.monotonic()
  graph = chain(files, link, extra).build()
  if graph.faulty_imports().size != (if extra is :unbound_import { length - 1 } else { 0 }) {
    return none
  }

  :defined(_) = graph.resolve(at(files[length - 1], m(length))) else return none
  Clock.monotonic() - start
}

fn takes_as_long(link: Link, extra: Extra) -> Bool {
  first = time_to_build(:forward, link, extra) else panic("a wrong answer, going forward")
  for naming in [Naming.shuffled, :backward] {
    took = time_to_build(naming, link, extra) else panic("a wrong answer, going {naming.name}")
    Console.print("{link.name} with {extra.name}: {naming.name} in {took}, against {first}")

    // This leaves room for a busy machine. Following each path again for each link takes 100 times
    // as long.
    if took > first * 5 + 2s { return false }
  }

  true
}

// The files also import one another at random, and all sort in the chain's order but the one that
// starts it. The cycles hide that order, so here it's the names that have to be gone by.
fn cycles_keep_a_good_order() -> Bool {
  var files = file_names(:forward), rng = random.new(3)
  files[1..].sort_by(file => file != length - 1)
  var builder = chain(files, :direct, :nothing)
  for file in files {
    for _ in 0..3 { builder.import_all(file, rng.below(length), :private) }
  }

  start = Clock.monotonic()
  is_right = builder.build().faulty_imports().is_empty()
  Console.print("among cycles: {Clock.monotonic() - start}")
  is_right and Clock.monotonic() - start < 4s
}

fn main() -> u8 {
  are_even = Link.all.all(link => Extra.all.all(extra => takes_as_long(link, extra)))
  if are_even and cycles_keep_a_good_order() { 0 } else { 1 }
}
