test "a term has the sort of its result" {
  (x, done, a) = (integer("x"), boolean("done"), array("a"))
  expect x.plus(number(1)).sort == :integer
  expect x.less_than(a.item(x)).sort == :boolean
  expect a.with_item(x, x).sort == :array
  expect if_else(done, a, a.at_start()).sort == :array
  expect call("is_paid", [x], :boolean).sort == :boolean
  expect exists(a, a.equal_to(a)).sort == :boolean
}

test "parts that don't fit together are refused" {
  (x, done, a) = (integer("x"), boolean("done"), array("a"))
  expect x.plus(done) fails :wrong_operands(:add, [:integer, :boolean])
  expect x.equal_to(a) fails :wrong_operands(:equal, _)
  expect all_of([done, x]) fails :wrong_operands(:all_of, _)
  expect if_else(x, x, x) fails :wrong_operands(:if_else, _)
  expect if_else(done, x, done) fails :wrong_operands(:if_else, _)
  expect x.item(x) fails :wrong_operands(:item, _)
  expect apply(:negate, [x, x]) fails :wrong_operands(:negate, _)
  expect for_all(x, x) fails :wrong_sort(:boolean, :integer)
  expect for_all(number(1), done) fails :not_a_variable
  expect x.at_start().at_start() fails :not_a_variable
}

test "a refusal says what was wrong" {
  function = Function { name: "f", parameters: [:integer], returns: :integer }
  expect "{TermError.wrong_operands(:add, [:integer, :boolean])}"
    == "add can't be applied to [integer, boolean]"
  expect "{TermError.wrong_operands(:call(function), [])}" == "f can't be applied to []"
  expect "{TermError.wrong_sort(:boolean, :array)}" == "expected boolean, but found array"
  expect "{TermError.not_a_variable}" == "expected a variable"
}

test "size counts each use of a shared part" {
  x = integer("x")
  twice = x.plus(x)
  expect for_all(x, twice.equal_to(twice)).size() == 8
}
