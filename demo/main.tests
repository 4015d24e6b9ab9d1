test "the assumptions settle the invariants on entry, and the rest is left for a solver" {
  claims = backward.claims_for(shipping_task())
  expect claims.filter(made => not made.is_settled()).map(made => made.label()) == [
    "ship:4: the invariant holds after each turn",
    "ship:5: the invariant holds after each turn",
    "ship:ensures: the goal holds at the end",
  ]
}
