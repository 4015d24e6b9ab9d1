import ./backward { claims_for }
import ./logic { all_of, any_of, array, boolean, call, exists, for_all, if_else, integer, number }
import ./program { Task, assert, assign, branch, condition }

fn written(term: Term) -> Text {
  var writer = Writer {}
  writer.write(term)
  writer.out
}

test "a script asks about each claim in its own scope" {
  (x, a) = (integer("x"), array("a"))
  task = Task {
    body: [
      assert("1", call("allows", [a, x], :boolean)),
      branch("2", x.less_than(number(0)), [assign("3", x, x.negated())]),
    ],
    goals: [condition("4", x.at_least(number(0)))],
  }

  expect script(claims_for(task)) == """
    (set-logic ALL)
    (push 1)
    ; 1: the assertion holds
    (declare-fun allows@fn ((Array Int Int) Int) Bool)
    (declare-const a@0 (Array Int Int))
    (declare-const x@0 Int)
    (assert (not (allows@fn a@0 x@0)))
    (check-sat)
    (pop 1)
    (push 1)
    ; 4: the goal holds at the end
    (declare-fun allows@fn ((Array Int Int) Int) Bool)
    (declare-const a@0 (Array Int Int))
    (declare-const x@0 Int)
    (declare-const x@1 Int)
    (assert (allows@fn a@0 x@0))
    (assert (ite (< x@0 0) (= x@1 (- x@0)) (= x@1 x@0)))
    (assert (not (>= x@1 0)))
    (check-sat)
    (pop 1)

    """
}

test "each operator has its SMT-LIB name" {
  (one, two, p, a) = (number(1), number(-2), boolean("p").at_start(), array("a").at_start())
  expect written(one.plus(two).minus(one.times(one))) == "(- (+ 1 (- 2)) (* 1 1))"
  expect written(one.divided_by(two).modulo(one)) == "(mod (div 1 (- 2)) 1)"
  expect written(all_of([one.less_than(two), one.at_most(two)])) == "(and (< 1 (- 2)) (<= 1 (- 2)))"
  expect written(any_of([one.greater_than(one), one.at_least(one)])) == "(or (> 1 1) (>= 1 1))"
  expect written(p.equal_to(p).implies(p.unequal_to(p))) == "(=> (= p@0 p@0) (distinct p@0 p@0))"
  expect written(a.with_item(one, two).item(one)) == "(select (store a@0 1 (- 2)) 1)"
  expect written(if_else(all_of([]), any_of([p.opposite()]), any_of([])))
    == "(ite true (not p@0) false)"
}

test "a bound variable, a value and a function stay apart when they share a name" {
  (x, p) = (integer("x"), boolean("p"))
  expect written(for_all(x, x.plus(x.at_start()).equal_to(call("x", [], :integer))))
    == "(forall ((x@bound Int)) (= (+ x@bound x@0) x@fn))"
  expect written(exists(p, p)) == "(exists ((p@bound Bool)) p@bound)"
}

test escaped {
  "total_2" => "total_2"
  "2nd"     => "%32nd"
  "$HOME"   => "%24HOME"
  "x@1|)"   => "x%401%7c%29"
  "é%"      => "%c3%a9%25"
  ""        => "%"
}

test "a name can be read back from its symbol, so no two share one" (name: Text) {
  if not name.is_empty() { expect escaped(name).percent_decode() == name }
}

test "a source can't add commands to the script" {
  hostile = Claim { kind: :goal, source: "a\n(assert false)\r", givens: [], goal: any_of([]) }
  expect query(hostile)
    == "; a (assert false) : the goal holds at the end\n(assert (not false))\n(check-sat)\n"
}

test "a settled claim still gets an answer, so that answers and claims line up" {
  x = integer("x")
  claims = claims_for(Task { body: [], goals: [condition("1", x.equal_to(x))] })
  expect query(claims[0]) == "; 1: the goal holds at the end\n(assert (not true))\n(check-sat)\n"
}
