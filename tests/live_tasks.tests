// Random tasks in which every statement can be reached, and no claim is settled unless its
// condition is `true`. So a claim leaves out only what doesn't lead to it.

import random
import ../logic { Term, call, integer, truth }
import ../program {
  Condition, Statement, Task, assert, assign, branch, break_loop, choose, condition, continue_loop,
  fail_run, finish_run, while_loop,
}

pub type LiveTasks { rng: random.Rng, tests: Int = 0 }

pub fn LiveTasks.new(seed: u64) -> LiveTasks { LiveTasks { rng: random.new(seed) } }

pub fn LiveTasks.next(edit self) -> Task {
  Task {
    body: [@loop_statement(depth: 4, loops: 0)],
    goals: List.filled_by(@rng.below(2), _ => @condition()),
    failure_goals: List.filled_by(@rng.below(2), _ => @condition()),
  }
}

// Some path gets to the end of this block.
fn LiveTasks.passing(edit self, depth: Int, loops: Int) -> List<Statement> {
  List.filled_by(@rng.below(4), _ => match @rng.below(if depth == 0 { 4 } else { 10 }) {
    0 | 1 => assign("assign", @variable(), @variable())
    2 => choose("choose", @variable())
    3 => assert("assert", @condition().term)
    4 | 5 => branch("if", @test(), @block(depth - 1, loops), @passing(depth - 1, loops))
    6 => branch("if", @test(), @passing(depth - 1, loops), @block(depth - 1, loops))
    else => @loop_statement(depth - 1, loops)
  })
}

fn LiveTasks.block(edit self, depth: Int, loops: Int) -> List<Statement> {
  @passing(depth, loops) + match @rng.below(if depth == 0 { 8 } else { 10 }) {
    0 | 1 => [renewal()]
    2 => [finish_run("finish")]
    3 => [fail_run("fail")]
    4 => [renewal(), continue_loop("continue", 1 + @rng.below(loops))]
    5..=7 => [break_loop("break", 1 + @rng.below(loops))]
    else => [branch("if", @test(), @block(depth - 1, loops), @block(depth - 1, loops))]
  }
}

fn LiveTasks.loop_statement(edit self, depth: Int, loops: Int) -> Statement {
  while_loop("loop", @test(), [@condition()], @block(depth, loops + 1))
}

// This comes last in each turn, so that an invariant is never shown just as it was given.
fn renewal() -> Statement { choose("renew", integer("x")) }

fn LiveTasks.variable(edit self) -> Term { integer("v{@rng.below(8)}") }

// No two are alike.
fn LiveTasks.test(edit self) -> Term {
  @tests += 1
  call("test{@tests}", [integer("x")], :boolean)
}

fn LiveTasks.condition(edit self) -> Condition {
  condition("condition", if @rng.below(2) == 0 { truth(true) } else { @test() })
}
