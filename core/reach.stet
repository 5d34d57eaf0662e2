// Finds the names that reach a `default`: those that its operand uses, directly or through the
// variables of loops and sums.

import ./names { add_names, is_variable, mentions }
import ./tree { Branch, Expr, Loop, Node, Sum, Variables }
import ./walks { parts_of }

// Whether either variable is among the names that reach a `default`.
pub fn is_reaching(variables: Variables, names: Set<Text>) -> Bool {
  names.has(variables.item) or (variables.key is some(key) and names.has(key))
}

pub fn reaching_names(expr: Expr) -> Set<Text> {
  claim every name: Text { result.has(name) == reaches(expr, name) }

  var names = Set<Text>()
  add_reaching(edit names, expr)
  names
}

fn add_reaching(edit names: Set<Text>, expr: Expr) {
  claim every name: Text {
    names.has(name) == ((old names).has(name) or reaches(expr, name))
  }

  match expr {
    :filtered(:default, operand, arguments) => {
      add_names(edit names, operand)

      // allow(may-not-terminate): each call is on a part of the expression.
      add_all_reaching(edit names, arguments)
    }
    :sum(sum) => add_passed_on(edit names, sum.variables, sum.source, reaching_names(sum.term))
    :labeled(labeled) => names.add_all(labeled.reaching_names)
    else => add_all_reaching(edit names, parts_of(expr))
  }
}

fn add_all_reaching(edit names: Set<Text>, parts: [Expr]) {
  claim every name: Text {
    names.has(name) == ((old names).has(name) or any part in parts { reaches(part, name) })
  }

  for part in parts { add_reaching(edit names, part) }
}

// Adds the names for a loop or a sum. `inner` is those for its body or its term.
fn add_passed_on(edit names: Set<Text>, variables: Variables, source: Expr, inner: Set<Text>) {
  claim every name: Text {
    names.has(name)
      == ((old names).has(name)
        or reaches(source, name)
        or (is_reaching(variables, inner) and mentions(source, name))
        or (inner.has(name) and not is_variable(variables, name)))
  }

  add_reaching(edit names, source)
  if is_reaching(variables, inner) { add_names(edit names, source) }
  names.add_all(inner.filter(name => not variables.has(name)))
}

pub fn block_reaching_names(block: [Node]) -> Set<Text> {
  claim every name: Text { result.has(name) == block_reaches(block, name) }

  var names = Set<Text>()
  for node in block { add_node_reaching(edit names, node) }

  names
}

fn add_node_reaching(edit names: Set<Text>, node: Node) {
  claim every name: Text {
    names.has(name) == ((old names).has(name) or node_reaches(node, name))
  }

  match node {
    :text(_) => {}
    :blank(blank) => add_reaching(edit names, blank.expr)
    :choice(choice) => {
      for at, branch in choice.branches {
        invariant every name: Text {
          names.has(name)
            == ((old names).has(name)
              or any i in 0..at { branch_reaches(choice.branches[i], name) })
        }

        add_reaching(edit names, branch.condition.expr)
        names.add_all(block_reaching_names(branch.body))
      }

      names.add_all(block_reaching_names(choice.otherwise))
    }
    :for_each(for_each) => {
      inner = block_reaching_names(for_each.body)
      add_passed_on(edit names, for_each.variables, for_each.source.expr, inner)
    }
    :labeled_pass(pass) => names.add_all(block_reaching_names(pass.body))
  }
}

// The claims above are written in terms of these definitions.

pub spec fn reaches(expr: Expr, name: [u8]) -> Bool {
  match expr {
    :known(_) | :name(_) | :failure(_) => false
    :list(items) => any item in items { reaches(item, name) }
    :record(fields) => any at in 0..fields.size { reaches(fields.entry_list()[at].value, name) }
    :negation(operand) => reaches(operand, name)
    :filtered(filter, operand, arguments) => (if filter == :default {
      mentions(operand, name)
    } else {
      reaches(operand, name)
    }) or any argument in arguments { reaches(argument, name) }
    :lookup(left, right) | :junction(_, left, right) | :operation(_, left, right) =>
      reaches(left, name) or reaches(right, name)
    :sum(sum) => reaches(sum.source, name)
      or (sum_variable_reaches(sum) and mentions(sum.source, name))
      or (reaches(sum.term, name) and not is_variable(sum.variables, name))
    :labeled(labeled) => reaches(labeled.expr, name)
  }
}

pub spec fn sum_variable_reaches(sum: Sum) -> Bool {
  reaches(sum.term, sum.variables.item)
    or (sum.variables.key is some(key) and reaches(sum.term, key))
}

pub spec fn block_reaches(block: [Node], name: [u8]) -> Bool {
  any node in block { node_reaches(node, name) }
}

pub spec fn node_reaches(node: Node, name: [u8]) -> Bool {
  match node {
    :text(_) => false
    :blank(blank) => reaches(blank.expr, name)
    :choice(choice) => block_reaches(choice.otherwise, name)
      or any branch in choice.branches { branch_reaches(branch, name) }
    :for_each(for_each) => reaches(for_each.source.expr, name)
      or (loop_variable_reaches(for_each) and mentions(for_each.source.expr, name))
      or (block_reaches(for_each.body, name) and not is_variable(for_each.variables, name))
    :labeled_pass(pass) => block_reaches(pass.body, name)
  }
}

pub spec fn branch_reaches(branch: Branch, name: [u8]) -> Bool {
  reaches(branch.condition.expr, name) or block_reaches(branch.body, name)
}

pub spec fn loop_variable_reaches(for_each: Loop) -> Bool {
  block_reaches(for_each.body, for_each.variables.item)
    or (for_each.variables.key is some(key) and block_reaches(for_each.body, key))
}
