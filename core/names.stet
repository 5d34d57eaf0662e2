// Finds the names that a template takes from outside, and chooses names that don't collide.

import ./tree { Expr, Loop, Node }

// Returns the names in the order of their first use.
pub fn free_names(block: [Node]) -> Set<Text> {
  var names = Set<Text>()
  for node in block {
    match node {
      :text(_) => {}
      :blank(blank) => add_names(edit names, blank.expr)
      :choice(choice) => {
        for branch in choice.branches {
          add_names(edit names, branch.condition.expr)
          names.add_all(free_names(branch.body))
        }

        names.add_all(free_names(choice.otherwise))
      }
      :for_each(for_each) => {
        add_names(edit names, for_each.source.expr)
        names.add_all(outer_names(for_each))
      }
    }
  }

  names
}

// Returns the names that a loop's body uses, apart from the loop's own variables.
pub fn outer_names(for_each: Loop) -> Set<Text> {
  free_names(for_each.body).filter(name => name != for_each.item and name != for_each.key)
}

pub fn add_names(edit names: Set<Text>, expr: Expr) {
  if expr is :name(name) { names.add(name) }

  // allow(may-not-terminate): each call is on a part of the expression.
  for part in expr.parts() { add_names(edit names, part) }
}

// Returns `wanted` unless it's taken, and otherwise a name such as `wanted_2`.
pub fn unused_name(wanted: Str, taken: Set<Text>) -> Text {
  claim not taken.has(result)
  claim taken.has(wanted) or result == wanted

  var name: Text = wanted, number = 1
  while taken.has(name) {
    number += 1
    name = "{wanted}_{number}"
  }

  name
}
