// The place that `pull_back` has got to on its way backward. It has the versions there, and all
// that a break there needs.
//
// A break hands over the variables of its loop that don't yet have the versions that they will
// after it. Looking at them all would cost each break as much as the whole loop, so the cursor
// notes each variable as it goes back past a write.

import ../../logic { Value, Variable }
import ../steps { Handover }
import ./context { Context }
import ./survey { Survey }
import ./versions { Versions }
import ./writes { Writes }

// `exits` has one for each breakable loop around the place, from the outermost inward. Around a
// break, that's every loop.
pub type Cursor { pub readonly versions: Versions, exits: List<Exit> = [] }
  claim every exit in @exits { exit.has_right_places() }
  claim are_noted(@exits, @versions)

// `values` are those that a loop's variables have after it, and `places` says where each is in that
// list. `ahead` has the variables that are written further on in the loop, apart from in any inner
// loop that has an Exit of its own.
data Exit { values: List<Value>, places: Map<Variable, Size>, ahead: Set<Variable> = Set() }

pub fn Cursor.new(take versions: Versions) -> Cursor { Cursor { versions } }

// Goes back past some writes of a variable, and returns the value that it had after them.
pub fn Cursor.step_back(edit self, variable: Variable, count: Int) -> Value {
  proved require count > 0
  claim @is_before(old self) and result == (old @versions).value(variable)
  claim every v: Variable {
    @versions.get(v) == (old @versions).get(v) - if v == variable { count } else { 0 }
  }

  if edit @exits.last() is some(nearest) { nearest.ahead.add(variable) }
  @versions.step_back(variable, count)
}

fn Cursor.step_back_each(edit self, variables: [Variable]) {
  proved require variables.all_distinct(variable => variable)
  claim @is_before(old self)
  claim every v: Variable {
    @versions.get(v) == (old @versions).get(v) - Int(variables.has(v))
  }

  for variable in variables { _ = @step_back(variable, 1) }
}

// A place to come back to, as the end of a branch is once one arm is done.
pub type Mark { noted: Size, pub readonly cursor: ProofOnly<Cursor> }
  claim @cursor.exits.is_empty() or @noted == @cursor.exits[@cursor.exits.size - 1].ahead.size

pub fn Cursor.mark(self) -> Mark {
  claim identical(result.cursor, self)

  Mark { noted: @exits.last()?.ahead.size else 0, cursor: proof_only(self) }
}

// Goes forward to the mark again, past the writes that are in between.
pub fn Cursor.return_to(edit self, mark: Mark, writes: Writes) {
  proved require @is_before(mark.cursor)
  proved require every v: Variable {
    @versions.get(v) + writes.get(v) == mark.cursor.versions.get(v)
  }

  claim @is_before(mark.cursor)
  claim every v: Variable { @versions.get(v) == mark.cursor.versions.get(v) }

  @versions.add(writes)
  if edit @exits.last() is some(nearest) { truncate(edit nearest.ahead, mark.noted) }
  prove every at, exit in mark.cursor.exits { @exits[at].ahead.keys() == exit.ahead.keys() }
  prove every at, exit in mark.cursor.exits {
    every v: Variable { @exits[at].ahead.has(v) == exit.ahead.has(v) }
  }
}

fn truncate(edit variables: Set<Variable>, size: Size) {
  proved require size <= variables.size
  claim variables.keys() == (old variables).keys()[..size]

  while variables.size > size {
    invariant variables.size >= size
      and variables.keys() == (old variables).keys()[..variables.size]

    variables.swap_remove(variables.key_at(variables.size - 1))
  }
}

// Goes from just after a loop to the end of its turn. The two share their versions, except that a
// variable that the loop keeps takes a new one at the exit.
pub fn Cursor.enter_loop(edit self, survey: Survey) {
  claim @is_inside(old self, survey)
  claim every v: Variable {
    @versions.get(v) == (old @versions).get(v) - Int(survey.kept.has(v))
  }

  if survey.is_breakable { @exits.push(exit_at(@versions, survey.writes)) }
  @step_back_each(survey.kept.keys())
}

// Goes from the start of a turn to just before its loop. A turn starts with a new version of each
// variable that the loop changes. Returns the loop's exit, which is empty unless it's breakable.
pub fn Cursor.leave_loop(edit self, survey: Survey) -> List<Value> {
  proved require not survey.is_breakable or not @exits.is_empty()
  claim every after: Cursor {
    if (old self).is_inside(after, survey) { @is_before(after) and result == after.exit_of(survey) }
  }

  claim every v: Variable {
    @versions.get(v)
      == (old @versions).get(v) - Int(survey.writes.get(v) > 0 and not survey.kept.has(v))
  }

  @step_back_each(survey.writes.variables_except(survey.kept))
  if not survey.is_breakable { return [] }
  exit = @exits.pop() else never
  if edit @exits.last() is some(outer) { outer.ahead.add_all(exit.ahead) }
  take exit.values
}

fn exit_at(versions: Versions, writes: Writes) -> Exit {
  claim result.values == versions.values_of(writes.variables())
  claim result.has_right_places() and result.ahead.size == 0

  values = versions.values_of(writes.variables())
  var places = Map<Variable, Size>()
  for at, value in values { places[value.variable] = at }
  Exit { values, places }
}

// What a break of so many levels hands over here, in the order of its loop's exit.
pub fn Cursor.handovers(self, levels: Int) -> List<Handover> {
  require 1 <= levels <= @exits.size

  spec values = @exits[@exits.size - levels].values
  claim hands_over(result, values, @versions)
  claim every one in result { not values.has(one.value) }
  claim result.size <= values.size

  outermost = @exits.size - levels
  target = @exits[outermost]
  var places = Set<Size>()
  for inner in outermost..@exits.size {
    invariant every at: Size {
      places.has(at)
        == (at < target.values.size
          and any done in outermost..inner { @exits[done].ahead.has(target.values[at].variable) })
    }

    places.extend(@exits[inner].ahead.filter_map(variable => target.places.get(variable)))
  }

  proof pigeonhole_in_range(places.keys(), at => at, 0, target.values.size)
  places.keys().sorted().map(at => {
    Handover { at, value: @versions.value(target.values[at].variable) }
  })
}

// The rest is only for proofs.

// True if each of the exit's values is either the one that its variable has here, or is handed
// that.
pub spec fn hands_over(handovers: [Handover], exit: [Value], versions: Versions) -> Bool {
  (every one in handovers {
    one.at < exit.size and one.value == versions.value(exit[one.at].variable)
  })
    and every at, value in exit {
      value == versions.value(value.variable) or any one in handovers { one.at == at }
    }
}

spec fn Exit.has_right_places(self) -> Bool {
  (every at, value in @values { @places.get(value.variable) == at })
    and every variable, at in @places { at < @values.size and @values[at].variable == variable }
}

// True if, of each loop's variables, just those that have versions to come are noted in or at it.
spec fn are_noted(exits: [Exit], versions: Versions) -> Bool {
  every at, exit in exits {
    every value in exit.values {
      versions.get(value.variable) <= value.version
        and (versions.get(value.variable) < value.version)
          == any inner in at..exits.size { exits[inner].ahead.has(value.variable) }
    }
  }
}

// True if the cursor has an exit for each of the context's loops, as a break needs.
pub spec fn Cursor.has_exits_of(self, context: Context) -> Bool {
  @exits.size == context.loops.size and every at, enclosing in context.loops {
    @exits[@exits.size - 1 - at].values == enclosing.exit
  }
}

// The values that a loop's breaks hand their variables to, if the cursor is just after it.
pub spec fn Cursor.exit_of(self, survey: Survey) -> [Value] {
  if survey.is_breakable { @versions.values_of(survey.writes.variables()) } else { [] }
}

// True if the cursor is in the same loops as the later one, and has only noted more in the nearest.
pub spec fn Cursor.is_before(self, later: Cursor) -> Bool {
  @exits.size == later.exits.size and every at, exit in later.exits {
    @exits[at].values == exit.values
      and @exits[at].ahead.size >= exit.ahead.size
      and (at == @exits.size - 1 or @exits[at].ahead.size == exit.ahead.size)
      and @exits[at].ahead.keys()[..exit.ahead.size] == exit.ahead.keys()
  }
}

// True if the cursor is in the loop that `after` is just after.
pub spec fn Cursor.is_inside(self, after: Cursor, survey: Survey) -> Bool {
  if not survey.is_breakable { return @is_before(after) }
  @exits.size == after.exits.size + 1
    and @exits[after.exits.size].values == after.exit_of(survey)
    and every at, exit in after.exits {
      @exits[at].values == exit.values and @exits[at].ahead.keys() == exit.ahead.keys()
    }
}
