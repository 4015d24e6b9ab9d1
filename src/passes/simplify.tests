import ../../logic { all_of, any_of, array, boolean, for_all, if_else, integer, number, truth }
import ../../tests/small_world { Generator, evaluate, start_values }

fn simplified(term: Term) -> Text { "{simplify_term(term, Map())}" }

test "constants are gathered" {
  (x, one, two) = (integer("x"), number(1), number(2))
  expect simplified(one.plus(x).plus(two)) == "x + 3"
  expect simplified(x.plus(one).minus(two)) == "x - 1"
  expect simplified(x.minus(one).plus(one).times(one)) == "x"
  expect simplified(x.plus(two).minus(x).times(two.negated())) == "-4"
  expect simplified(number(0).times(x).plus(x.negated().negated())) == "x"
}

test "constants don't overflow" {
  expect simplified(number(Int.max_value()).plus(number(1))) == "9223372036854775808"
  expect simplified(number(Int.min_value()).divided_by(number(-1))) == "9223372036854775808"
}

test "division is Euclidean, and division by zero is left alone" {
  for (a, b, quotient, remainder) in [
    (7, 2, 3, 1),
    (-7, 2, -4, 1),
    (7, -2, -3, 1),
    (-7, -2, 4, 1),
  ] {
    expect simplified(number(a).divided_by(number(b))) == "{quotient}"
    expect simplified(number(a).modulo(number(b))) == "{remainder}"
  }

  expect simplified(number(1).divided_by(number(0))) == "1 / 0"
}

test "plain comparisons are decided, and others are turned around" {
  (x, y) = (integer("x"), integer("y"))
  expect simplified(x.plus(number(1)).greater_than(x)) == "true"
  expect simplified(array("a").unequal_to(array("a"))) == "false"
  expect simplified(x.less_than(y).opposite()) == "x >= y"
}

test "true and false drop out of logic" {
  (p, q, yes, no) = (boolean("p"), boolean("q"), truth(true), truth(false))
  expect simplified(all_of([p, yes, all_of([q, p])])) == "p and q and p"
  expect simplified(any_of([no, all_of([p, no]), q])) == "q"
  expect simplified(p.opposite().implies(no)) == "p"
  expect simplified(if_else(p, yes, q)) == "not p implies q"
  expect simplified(if_else(p, q, no)) == "p and q"
  expect simplified(for_all(p, p.implies(p))) == "true"
}

test "reading an array looks past writes to other places, until it's unsure" {
  (a, i, j, v) = (array("a"), integer("i"), integer("j"), integer("v"))
  next = i.plus(number(1))
  expect simplified(a.with_item(i, v).with_item(next, j).item(i)) == "v"
  expect simplified(a.with_item(j, v).with_item(next, j).item(i)) == "a[j := v][i]"
}

test "a simplified term has the same value, and is no larger" (seed: u64) {
  var generator = Generator(seed)
  for round in 0..60 {
    term = generator.term(logic.Sort.all[round % 3], 4)
    (state, values) = (generator.state(), start_values(generator.state()))
    expect evaluate(simplify_term(term, Map()), state, values) == evaluate(term, state, values)
    expect simplify_term(term, Map()).size() <= term.size()
  }
}
