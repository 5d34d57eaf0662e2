// Goes through the parts of an expression, and the tags of a block.

import ./tree { Expr, Node, Sum }

// Returns the expressions that are directly inside an expression, from left to right.
pub fn parts_of(expr: Expr) -> List<Expr> {
  match expr {
    :known(_) | :name(_) | :failure(_) => []
    :list(items) => items.value
    :record(fields) => fields.values()
    :negation(operand) => [operand.value]
    :filtered(_, operand, arguments) => List.filled_by(1 + arguments.size, at => if at == 0 {
      operand.value
    } else {
      arguments[at - 1]
    })
    :sum(sum) => [sum.term, sum.source]
    :labeled(labeled) => [labeled.expr]
    :lookup(left, right) | :junction(_, left, right) | :operation(_, left, right) => [
      left.value,
      right.value,
    ]
  }
}

// Returns the expression with each of its parts changed. A labeled one loses its label.
pub fn map_parts<E>(expr: Expr, change: fn(Expr) -> Expr fails E) -> Expr fails E {
  match expr {
    :known(_) | :name(_) | :failure(_) => expr
    :list(items) => :list(Frozen.of(items.map(item => change(item))))
    :record(fields) =>
      :record(Frozen.of(Map.of_pairs(fields.map((name, field) => (name, change(field))))))
    :lookup(whole, key) => :lookup(Frozen.of(change(whole)), Frozen.of(change(key)))
    :negation(operand) => :negation(Frozen.of(change(operand)))
    :junction(connective, left, right) =>
      :junction(connective, Frozen.of(change(left)), Frozen.of(change(right)))
    :operation(operator, left, right) =>
      :operation(operator, Frozen.of(change(left)), Frozen.of(change(right)))
    :filtered(filter, operand, arguments) =>
      :filtered(filter, Frozen.of(change(operand)), Frozen.of(arguments.map(each => change(each))))
    :sum(sum) => :sum(Frozen.of(Sum {
      term: change(sum.term),
      variables: sum.variables,
      source: change(sum.source),
    }))
    :labeled(labeled) => change(labeled.expr)
  }
}

// Changes the whole expression in each tag.
pub fn map_exprs(edit block: List<Node>, change: fn(Expr) -> Expr) {
  for edit node in block {
    match edit node {
      :text(_) => {}
      :blank(blank) => blank.expr = change(blank.expr)
      :choice(choice) => {
        for edit branch in choice.branches {
          branch.condition.expr = change(branch.condition.expr)

          // allow(may-not-terminate): each call is on an inner block.
          map_exprs(edit branch.body, change)
        }

        map_exprs(edit choice.otherwise, change)
      }
      :for_each(for_each) => {
        for_each.source.expr = change(for_each.source.expr)
        map_exprs(edit for_each.body, change)
      }
      :labeled_pass(pass) => map_exprs(edit pass.body, change)
    }
  }
}
