import ../../logic { all_of, for_all, integer }

test "substitution leaves bound variables and starting values alone" {
  (x, y) = (integer("x"), integer("y"))
  versions = Versions { numbers: Map.of_pairs([(x.as_variable(), 2)]) }
  term = all_of([for_all(x, x.plus(y).equal_to(x.at_start())), x.equal_to(y)])
  expect "{versions.substitute(term)}" == "(for all integer x: x + y@0 == x@0) and x@2 == y@0"
}
