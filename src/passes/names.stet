// The names that `flatten` gives to conditions, and the lemma that they can all hold at once.

import ../../logic { Sort, Term, Value, Variable }
import ../steps { Step }
import ../definitions/meaning { Naming, Scene, holds, meaning }
import ../definitions/misses { passes }
import ../definitions/sizes { size_of }
import ../lemmas/mentions { is_fresh_in, mentions, step_mentions, steps_define }
import ../lemmas/renaming { same_meaning }
import ../lemmas/step_sizes { steps_size }

// The variable whose versions name the paths to breaks. It's none of those that the task uses.
pub fn path_variable(used: Map<Text, Sort>) -> Variable {
  claim result.sort is :boolean and not used.has(result.name)

  var name: Text = "reached"
  while used.has(name) { name.add("_") }
  Variable { name, sort: :boolean }
}

// Each name is the next version of one variable.
pub type Names { pub readonly variable: Variable, pub readonly definitions: List<Step> }
  claim @variable.sort is :boolean
  claim every at, definition in @definitions { is_in_order(definition, @variable, at) }

// True if the step defines the next name, in terms of no later one.
spec fn is_in_order(step: Step, variable: Variable, earlier: Int) -> Bool {
  step is :define(name, term)
    and name.variable == variable
    and name.version == earlier + 1
    and term.sort is :boolean
    and every value: Value {
      if mentions(term, value) and value.variable == variable { value.version <= earlier }
    }
}

pub fn Names.new(variable: Variable) -> Names {
  require variable.sort is :boolean

  Names { variable, definitions: [] }
}

// Returns a new name for a condition. Simplifying drops those that are short or aren't needed.
pub fn Names.add(edit self, condition: Term) -> Term {
  require condition.sort is :boolean
  proved require every value: Value { not (mentions(condition, value) and @lack(value)) }
  claim @extend(old self)
  claim every scene: Scene {
    if @hold_since(old self, scene) { holds(result, scene) == holds(condition, scene) }
  }

  claim every value: Value {
    if mentions(result, value) or @mention_since(old self, value) {
      mentions(condition, value) or @have(value)
    }
  }

  claim size_of(result) == 1
    and steps_size(@definitions) == steps_size(old @definitions) + 2 + size_of(condition)

  name = Value { variable: @variable, version: @definitions.size + 1 }
  @definitions.push(:define(name, condition))
  Term.of_shape(:value(name))
}

// The definitions that have been added since there were this many.
pub fn Names.since(self, earlier: Size) -> List<Step> {
  claim result == @definitions[earlier..]
  claim every step in result { step is :define(_, _) }
  claim every value: Value {
    is_fresh_in(result, value)
      and (not steps_define(result, value) or (@have(value) and value.version > earlier))
  }

  @definitions[earlier..]
}

pub spec fn Names.is_name(self, value: Value) -> Bool {
  value.variable == @variable and value.version > 0
}

pub spec fn Names.have(self, value: Value) -> Bool {
  @is_name(value) and value.version <= @definitions.size
}

// True if the value is a name that's still to come.
pub spec fn Names.lack(self, value: Value) -> Bool {
  @is_name(value) and value.version > @definitions.size
}

pub spec fn Names.extend(self, earlier: Names) -> Bool {
  @variable == earlier.variable
    and @definitions.size >= earlier.definitions.size
    and every at, definition in earlier.definitions { @definitions[at] == definition }
}

// True if each name that's been added stands for its condition.
pub spec fn Names.hold_since(self, earlier: Names, scene: Scene) -> Bool {
  every at in earlier.definitions.size..@definitions.size { passes(@definitions[at], scene) }
}

pub spec fn Names.mention_since(self, earlier: Names, value: Value) -> Bool {
  any at in earlier.definitions.size..@definitions.size { step_mentions(@definitions[at], value) }
}

// The scene's values, except that each of the first `count` names stands for its condition.
pub spec fn Names.completed(self, scene: Scene, count: Int) -> Naming {
  opaque

  require 0 <= count <= @definitions.size
  decreases count

  if count == 0 { return scene.naming }
  earlier = @completed(scene, count - 1)
  :define(_, condition) = @definitions[count - 1] else return earlier
  :set(earlier, @variable, count, meaning(condition, scene.renamed(earlier)))
}

pub proof fn names_can_hold(names: Names, scene: Scene, count: Int) {
  require 0 <= count <= names.definitions.size
  decreases count

  spec completed = scene.renamed(names.completed(scene, count))
  claim every at in 0..count { passes(names.definitions[at], completed) }
  claim every value: Value {
    names.is_name(value) or completed.value(value) == scene.value(value)
  }

  if count > 0 {
    names_can_hold(names, scene, count - 1)

    // Setting the last name disturbs no condition so far, since none of them mentions it.
    earlier = scene.renamed(names.completed(scene, count - 1))
    prove every at in 0..count { passes(names.definitions[at], completed) } by {
      if names.definitions[at] is :define(_, condition) {
        same_meaning(condition, earlier, completed.naming)
      }
    }
  }
}
