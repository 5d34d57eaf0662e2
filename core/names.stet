// Finds the names that a template takes from outside.

import ./tree { Node }

// Returns the names in the order of their first use.
pub fn free_names(block: [Node]) -> Set<Text> {
  var names = Set<Text>()
  for node in block {
    if node is :blank(blank) and blank.expr is :name(name) { names.add(name) }
  }

  names
}
