// A slow model of which variables a loop changes. It follows every path through one turn.

import ../logic { Variable }
import ../program { Jump, Statement }

pub fn written_in(block: [Statement]) -> Set<Variable> {
  Set.of(block.flat_map(statement => match statement.action {
    :assign(variable, _) | :choose(variable) => [variable]
    :assume(_) | :assert(_) | :jump(_) => []
    :branch(_, then, otherwise) => written_in(then + otherwise).keys()
    :while_loop(_, _, body) => written_in(body).keys()
  }))
}

// The variables that have been written on some path that comes back to the loop's test.
pub fn changed_by(body: [Statement]) -> Set<Variable> {
  written_in(body).filter(variable => {
    paths_from(Path { has_written: false }, body, variable)
      .any(path => path.has_written and path.jump is none | some(:continue_loop(1)))
  })
}

// Whether a path has written the variable so far, and any jump that it's in the middle of.
data Path { has_written: Bool, jump: Jump? = none }

fn paths_from(start: Path, block: [Statement], variable: Variable) -> List<Path> {
  var paths: List<Path> = [start]
  for statement in block {
    paths = Set.of(paths.flat_map(path => paths_past(path, statement, variable))).keys()
  }

  paths
}

fn paths_past(path: Path, statement: Statement, variable: Variable) -> List<Path> {
  if path.jump is not none { return [path] }
  match statement.action {
    :assign(written, _) | :choose(written) => [
      Path { has_written: path.has_written or written == variable },
    ]
    :assume(_) | :assert(_) => [path]
    :branch(_, then, otherwise) =>
      paths_from(path, then, variable) + paths_from(path, otherwise, variable)
    // The loop either ends by its test, or takes a turn. Only a turn that writes leads anywhere
    // new.
    :while_loop(_, _, body) => [path] + paths_from(path, body, variable).flat_map(end => {
      match end.jump {
        none | some(:continue_loop(1)) => if end.has_written == path.has_written {
          []
        } else {
          paths_past(Path { has_written: true }, statement, variable)
        }
        some(:break_loop(1)) => [Path { ..end, jump: none }]
        some(:break_loop(levels)) => [Path { ..end, jump: Jump.break_loop(levels - 1) }]
        some(:continue_loop(levels)) => [Path { ..end, jump: Jump.continue_loop(levels - 1) }]
        some(:finish_run | :fail_run) => [end]
      }
    })
    :jump(jump) => [Path { ..path, jump }]
  }
}
