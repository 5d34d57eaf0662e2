// Finds the names that a template takes from outside.

import ./tree { Expr, Node }

// Returns the names in the order of their first use.
pub fn free_names(block: [Node]) -> Set<Text> {
  var names = Set<Text>()
  for node in block {
    match node {
      :text(_) => {}
      :blank(blank) => add_names(edit names, blank.expr)
      :choice(choice) => {
        for branch in choice.branches {
          add_names(edit names, branch.condition.expr)
          names.add_all(free_names(branch.body))
        }

        names.add_all(free_names(choice.otherwise))
      }
    }
  }

  names
}

fn add_names(edit names: Set<Text>, expr: Expr) {
  if expr is :name(name) { names.add(name) }
  for part in expr.parts() { add_names(edit names, part) }
}
