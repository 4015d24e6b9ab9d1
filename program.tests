import ./logic { boolean, integer, number }

test "only a variable can be written, and only with a term of its sort" {
  (x, done) = (integer("x"), boolean("done"))
  expect assign("1", done, x.equal_to(x)) succeeds
  expect assign("1", x, done) fails :wrong_sort(:integer, :boolean)
  expect assign("1", number(1), x) fails :not_a_variable
  expect choose("1", x.at_start()) fails :not_a_variable
}

test "only a boolean can be tested" {
  x = integer("x")
  expect condition("1", x) fails :wrong_sort(:boolean, :integer)
  expect assume("1", x) fails :wrong_sort(:boolean, :integer)
  expect assert("1", x) fails :wrong_sort(:boolean, :integer)
  expect branch("1", x, []) fails :wrong_sort(:boolean, :integer)
  expect while_loop("1", x, [], []) fails :wrong_sort(:boolean, :integer)
}
