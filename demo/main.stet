// Prints the claims for a small script, or with --smt, a solver's input for them.
//
//     requires 0 <= stock and 0 <= count
//     1  shipped := 0
//     2  i := 0
//     3  while i < count
//     4    invariant 0 <= shipped and shipped <= stock
//     5    invariant i <= count
//     6    if 0 < orders[i] and shipped + orders[i] <= stock
//     7      shipped := shipped + orders[i]
//     8    i := i + 1
//     9  stock := stock - shipped
//     ensures 0 <= stock and stock <= the stock at the start

import backward
import backward/logic { all_of, array, integer, number }
import backward/program { Task, assign, branch, condition, while_loop }
import backward/smt

fn shipping_task() -> Task {
  (stock, count, orders) = (integer("stock"), integer("count"), array("orders"))
  (shipped, i, zero) = (integer("shipped"), integer("i"), number(0))
  with_order = shipped.plus(orders.item(i))

  invariants = [
    condition("ship:4", all_of([zero.at_most(shipped), shipped.at_most(stock)])),
    condition("ship:5", i.at_most(count)),
  ]

  turn = [
    branch("ship:6", all_of([zero.less_than(orders.item(i)), with_order.at_most(stock)]), [
      assign("ship:7", shipped, with_order),
    ]),
    assign("ship:8", i, i.plus(number(1))),
  ]

  Task {
    assumptions: [condition("ship:requires", all_of([zero.at_most(stock), zero.at_most(count)]))],
    body: [
      assign("ship:1", shipped, zero),
      assign("ship:2", i, zero),
      while_loop("ship:3", i.less_than(count), invariants, turn),
      assign("ship:9", stock, stock.minus(shipped)),
    ],
    goals: [
      condition("ship:ensures", all_of([zero.at_most(stock), stock.at_most(stock.at_start())])),
    ],
  }
}

fn main() -> u8 {
  claims = backward.claims_for(shipping_task())
  match Env.args() {
    [] => for each_claim in claims { Console.print("{each_claim}\n") }
    ["--smt"] => Console.print(smt.script(claims))
    else => {
      Log.line("usage: demo [--smt]")
      return 2
    }
  }

  0
}
