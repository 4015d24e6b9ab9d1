import ../logic { all_of, any_of, array, boolean, call, exists, for_all, if_else, integer, number }

test "arithmetic has just the parentheses that it needs" {
  (x, y) = (integer("x"), integer("y"))
  expect "{x.plus(y).times(x.minus(y))}" == "(x + y) * (x - y)"
  expect "{x.minus(y).minus(x.minus(y))}" == "x - y - (x - y)"
  expect "{x.times(y).plus(x.divided_by(y.modulo(x)))}" == "x * y + x / (y % x)"
  expect "{x.times(y).negated().minus(number(-2))}" == "-(x * y) - -2"
  expect "{number(-2).negated()}" == "-(-2)"
}

test "comparisons are written as they were built" {
  (x, y) = (integer("x"), integer("y"))
  expect "{all_of([x.less_than(y), x.at_most(y), x.greater_than(y), x.at_least(y)])}"
    == "x < y and x <= y and x > y and x >= y"
  expect "{x.equal_to(y).equal_to(x.unequal_to(y))}" == "(x == y) == (x != y)"
}

test "logic doesn't rely on the reader's idea of precedence" {
  (p, q) = (boolean("p"), boolean("q"))
  expect "{any_of([all_of([p, q.opposite()]), q])}" == "(p and not q) or q"
  expect "{all_of([any_of([p, q]), p.equal_to(q).opposite()])}" == "(p or q) and not (p == q)"
  expect "{p.implies(q).implies(q.implies(p))}" == "(p implies q) implies (q implies p)"
  expect "{any_of([]).implies(all_of([]))}" == "false implies true"
}

test "a quantifier or an if is closed off when something could follow it" {
  (x, p) = (integer("x"), boolean("p"))
  expect "{all_of([for_all(x, exists(p, p)), p])}"
    == "(for all integer x: exists boolean p: p) and p"
  expect "{if_else(p, x, x).plus(x)}" == "(if p then x else x) + x"
  expect "{if_else(p, if_else(p, x, x), if_else(p, x, x))}"
    == "if p then (if p then x else x) else if p then x else x"
}

test "arrays, calls and starting values" {
  (x, a) = (integer("x"), array("a"))
  expect "{a.with_item(x, x.at_start()).item(number(0))}" == "a[x := x@0][0]"
  expect "{call("f", [x, call("g", [], :array)], :integer)}" == "f(x, g())"
}

test name_text {
  "total_2" => "total_2"
  "x@1"     => `"x@1"`
  "true"    => `"true"`
  "2"       => `"2"`
  ""        => `""`
  "a\"\nb"  => `"a\"\nb"`
}
