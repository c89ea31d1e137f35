// `ascending` takes any type that has `<`, and so it takes floats, where a NaN has no place.

import scopegraph { Builder, Orders, Reference, ascending }

const nan = 0.0 / 0.0

fn new_builder<Name: Owned + Copy + Ordered, Decl: Owned + Copy + Ordered>() -> Builder<Text, Int, Name, Decl> {
  Builder.new(Orders {
    scope: ascending,
    namespace: ascending,
    name: ascending,
    declaration: ascending,
  })
}

test "a NaN is refused, whenever it was declared" {
  var builder = new_builder<Text, F64>()
  for value in each([nan, 9.81, 6.67], [9.81, 6.67, nan]) {
    builder.declare("physics", 0, if value.is_nan() { "nan" } else { "g" }, value, :exported)
  }

  expect builder.build() fails :order_not_strict
}

data Constant { value: F64, name: Text }

Constant is Ordered

test "so is a NaN inside a record or a list" {
  var records = new_builder<Text, Constant>(), lists = new_builder<Text, List<F64>>()
  records.declare("math", 0, "nan", Constant { value: nan, name: "nan" }, :exported)
  lists.declare("math", 0, "nan", [1.0, nan], :exported)
  expect records.build() fails :order_not_strict
  expect lists.build() fails :order_not_strict
}

test "a reference to a NaN doesn't bind to some other name" {
  var builder = new_builder<F64, Int>()
  builder.declare("versions", 0, 1.0, 7, :private)
  graph = builder.build()
  at = Reference<Text, Int, F64> { scope: "versions", namespace: 0, name: 1.0 }
  expect graph.resolve(at) is :defined(found) and found.declaration == 7
  expect graph.resolve(Reference { ..at, name: nan }) == :unbound([])
}
