// Builds chains of files whose names sort in different orders, and checks that they take about as
// long.

import random
import scopegraph { Builder, NamePath, Orders, Part, Reference, ascending }

type Numbers = Builder<Int, Int, Int, Int>
type Naming = forward | backward | shuffled

const length = 1000

fn path(names: [Int]) -> NamePath<Int, Int> { names.map(name => Part { namespace: 0, name }) }

// The module's name, its declaration and its scope are all the one number.
fn declare_module(edit builder: Numbers, scope: Int, number: Int) {
  builder.declare(scope, 0, number, number, :exported)
  builder.own(number, number)
}

// The module that the file at this place in the chain imports from.
fn m(place: Int) -> Int { length + place }

fn file_names(naming: Naming) -> List<Int> {
  var files = List.filled_by(length, place => place), rng = random.new(1)
  match naming {
    :forward => {}
    :backward => files.reverse()
    :shuffled => rng.shuffle(edit files)
  }

  files
}

// Each file re-exports the one before, and a module that it can find only through that one.
fn chain(files: [Int]) -> Numbers {
  var builder = Numbers.new(Orders {
    scope: ascending,
    namespace: ascending,
    name: ascending,
    declaration: ascending,
  })

  declare_module(edit builder, files[0], m(1))
  for place in 1..length {
    declare_module(edit builder, m(place), m(place + 1))
    builder.import_all(files[place], files[place - 1], :exported)
    builder.import_all_by_path(files[place], path([m(place)]), :exported)
  }

  builder
}

// Returns none if an answer is wrong.
fn time_to_build(naming: Naming) -> Duration? {
  files = file_names(naming)
  start = Clock.monotonic()
  graph = chain(files).build()
  if not graph.faulty_imports().is_empty() { return none }
  :defined(_) = graph.resolve(Reference { scope: files[length - 1], namespace: 0, name: m(length) })
    else return none
  Clock.monotonic() - start
}

fn main() -> u8 {
  first = time_to_build(:forward) else panic("a wrong answer, going forward")
  for naming in [Naming.shuffled, :backward] {
    took = time_to_build(naming) else panic("a wrong answer, going {naming.name}")
    Console.print("{naming.name} in {took}, against {first}")

    // This leaves room for a busy machine. Following each path again for each link takes 100 times
    // as long.
    if took > first * 5 + 2s { return 1 }
  }

  0
}
