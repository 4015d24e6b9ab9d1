import ../../logic { integer, truth }
import ../../program { assign, branch, choose, while_loop }

test "arms share their versions, and a loop needs one more than its body" {
  (x, y, z) = (integer("x"), integer("y"), integer("z"))
  writes = writes_in([
    choose("1", x),
    branch("2", truth(true), [assign("3", x, y), assign("4", x, y)], [assign("5", x, z)]),
    while_loop("6", truth(true), [], [assign("7", y, x)]),
  ])

  expect [x, y, z].map(term => writes.get(term.as_variable())) == [3, 2, 0]
}
