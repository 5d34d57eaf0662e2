// Finds the names that a template takes from outside, and chooses names that don't collide.

import ./tree { Branch, Expr, Loop, Node, Sum, Variables }
import ./value { Value }
import ./walks { parts_of }

// Returns the names in the order of their first use.
pub fn free_names(block: [Node]) -> Set<Text> {
  claim every name: Text { result.has(name) == block_uses(block, name) }

  var names = Set<Text>()
  for node in block { add_node_names(edit names, node) }

  names
}

fn add_node_names(edit names: Set<Text>, node: Node) {
  claim every name: Text {
    names.has(name) == ((old names).has(name) or node_uses(node, name))
  }

  match node {
    :text(_) => {}
    :blank(blank) => add_names(edit names, blank.expr)
    :choice(choice) => {
      for at, branch in choice.branches {
        invariant every name: Text {
          names.has(name)
            == ((old names).has(name) or any i in 0..at { branch_uses(choice.branches[i], name) })
        }

        add_names(edit names, branch.condition.expr)
        names.add_all(free_names(branch.body))
      }

      names.add_all(free_names(choice.otherwise))
    }
    :for_each(for_each) => {
      add_names(edit names, for_each.source.expr)
      names.add_all(outer_names(for_each))
    }
    :labeled_pass(pass) => names.add_all(free_names(pass.body))
  }
}

// Returns the names that a loop's body uses, apart from the loop's own variables.
pub fn outer_names(for_each: Loop) -> Set<Text> {
  claim every name: Text { result.has(name) == body_uses(for_each, name) }

  free_names(for_each.body).filter(name => not for_each.variables.has(name))
}

// Returns the names that a sum's term uses, apart from the sum's own variables.
pub fn outer_term_names(sum: Sum) -> Set<Text> {
  claim every name: Text { result.has(name) == term_uses(sum, name) }

  var names = Set<Text>()

  // allow(may-not-terminate): each call is on a part of the expression.
  add_names(edit names, sum.term)
  names.filter(name => not sum.variables.has(name))
}

pub fn add_names(edit names: Set<Text>, expr: Expr) {
  claim every name: Text {
    names.has(name) == ((old names).has(name) or mentions(expr, name))
  }

  match expr {
    :name(name) => names.add(name)
    :labeled(labeled) => names.add_all(labeled.names)
    :sum(sum) => {
      names.add_all(outer_term_names(sum))
      add_names(edit names, sum.source)
    }
    else => for part in parts_of(expr) { add_names(edit names, part) }
  }
}

pub fn add_variables(edit names: Set<Text>, variables: Variables) {
  names.add(variables.item)
  if variables.key is some(key) { names.add(key) }
}

// Returns `wanted` unless it's taken, and otherwise a name such as `wanted_2`.
pub fn unused_name(wanted: Str, taken: Set<Text>) -> Text {
  claim not taken.has(result)
  claim taken.has(wanted) or result == wanted

  var name: Text = wanted, number = 1
  while taken.has(name) {
    number += 1
    name = "{wanted}_{number}"
  }

  name
}

// The claims above are written in terms of these definitions.

pub spec fn mentions(expr: Expr, name: [u8]) -> Bool {
  match expr {
    :known(_) | :failure(_) => false
    :name(used) => used == name
    :list(items) => any item in items { mentions(item, name) }
    :record(fields) => any at in 0..fields.size { mentions(fields.entry_list()[at].value, name) }
    :negation(operand) => mentions(operand, name)
    :filtered(_, operand, arguments) => mentions(operand, name)
      or any argument in arguments { mentions(argument, name) }
    :lookup(left, right) | :junction(_, left, right) | :operation(_, left, right) =>
      mentions(left, name) or mentions(right, name)
    :sum(sum) => term_uses(sum, name) or mentions(sum.source, name)
    :labeled(labeled) => mentions(labeled.expr, name)
  }
}

pub spec fn term_uses(sum: Sum, name: [u8]) -> Bool {
  not is_variable(sum.variables, name) and mentions(sum.term, name)
}

pub spec fn block_uses(block: [Node], name: [u8]) -> Bool {
  any node in block { node_uses(node, name) }
}

pub spec fn has_all(values: Map<Text, Value>, block: [Node]) -> Bool {
  every name: Text {
    if block_uses(block, name) { values.has(name) }
  }
}

pub spec fn node_uses(node: Node, name: [u8]) -> Bool {
  match node {
    :text(_) => false
    :blank(blank) => mentions(blank.expr, name)
    :choice(choice) => block_uses(choice.otherwise, name)
      or any branch in choice.branches { branch_uses(branch, name) }
    :for_each(for_each) => mentions(for_each.source.expr, name) or body_uses(for_each, name)
    :labeled_pass(pass) => block_uses(pass.body, name)
  }
}

pub spec fn branch_uses(branch: Branch, name: [u8]) -> Bool {
  mentions(branch.condition.expr, name) or block_uses(branch.body, name)
}

pub spec fn body_uses(for_each: Loop, name: [u8]) -> Bool {
  not is_variable(for_each.variables, name) and block_uses(for_each.body, name)
}

pub spec fn is_variable(variables: Variables, name: [u8]) -> Bool {
  variables.item == name or (variables.key is some(key) and key == name)
}
