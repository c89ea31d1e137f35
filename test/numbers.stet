// What the scripts share. In their graphs every value is a number, and there's one namespace.

import scopegraph { Builder, Graph, NamePath, Orders, Part, Reference, ascending }

pub type Numbers = Builder<Int, Int, Int, Int>
pub type Finished = Graph<Int, Int, Int, Int>

pub const root = -1

pub fn new_builder() -> Numbers {
  Builder.new(Orders {
    scope: ascending,
    namespace: ascending,
    name: ascending,
    declaration: ascending,
  })
}

pub fn at(scope: Int, name: Int) -> Reference<Int, Int, Int> {
  Reference { scope, namespace: 0, name }
}

pub fn path(names: [Int]) -> NamePath<Int, Int> { names.map(name => Part { namespace: 0, name }) }

// The module's name, its declaration and its scope are all the one number.
pub fn declare_module(edit builder: Numbers, scope: Int, number: Int) {
  builder.declare(scope, 0, number, number, :exported)
  builder.own(number, number)
}
