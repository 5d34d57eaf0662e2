// What it means for a remainder to read back as the tree that was printed. Only the `tested claim`
// on `fill` uses this module.

import ./tree { Branch, Choice, Expr, Loop, Node, Variables, add_text }
import ./value { Value }

// Returns the block with each labeled pass's body in its place.
pub fn flattened(block: [Node]) -> List<Node> {
  var out = List<Node>()
  for node in block {
    match node {
      :text(text) => add_text(edit out, text)
      :blank(_) => out.push(node)
      :choice(choice) => out.push(:choice(Choice {
        // allow(may-not-terminate): each call is on an inner block.
        branches: choice.branches.map(branch => Branch { ..branch, body: flattened(branch.body) }),
        otherwise: flattened(choice.otherwise),
      }))
      :for_each(for_each) =>
        out.push(:for_each(Loop { ..for_each, body: flattened(for_each.body) }))
      :labeled_pass(pass) => for inner in flattened(pass.body) {
        if inner is :text(text) { add_text(edit out, text) } else { out.push(inner) }
      }
    }
  }

  out
}

// Whether two flattened trees differ only in their offsets, origins and labels, and in which
// failures were found. `one` may also have a sum of one term where `other` adds just that term.
pub spec fn is_same_block(one: [Node], other: [Node]) -> Bool {
  one.size == other.size and every at in 0..one.size { is_same_node(one[at], other[at]) }
}

spec fn is_same_node(one: Node, other: Node) -> Bool {
  match (one, other) {
    (:text(a), :text(b)) => a == b
    (:blank(a), :blank(b)) => is_same_expr(a.expr, b.expr)
    (:choice(a), :choice(b)) => is_same_block(a.otherwise, b.otherwise)
      and a.branches.size == b.branches.size
      and every at in 0..a.branches.size { is_same_branch(a.branches[at], b.branches[at]) }
    (:for_each(a), :for_each(b)) => are_same_variables(a.variables, b.variables)
      and is_same_expr(a.source.expr, b.source.expr)
      and is_same_block(a.body, b.body)
    else => false
  }
}

spec fn is_same_branch(one: Branch, other: Branch) -> Bool {
  is_same_expr(one.condition.expr, other.condition.expr) and is_same_block(one.body, other.body)
}

spec fn are_same_variables(one: Variables, other: Variables) -> Bool {
  one.key == other.key and one.item == other.item
}

spec fn is_same_expr(one: Expr, other: Expr) -> Bool {
  match (one, other.bare()) {
    (:labeled(a), _) => is_same_expr(a.expr, other)
    (:known(a), :known(b)) => is_same_value(a, b)
    (:failure(a), :failure(b)) => a.message() == b.message()
    (:list(a), :list(b)) => a.size == b.size
      and every at in 0..a.size { is_same_expr(a[at], b[at]) }
    (:record(a), :record(b)) => a.size == b.size and every at in 0..a.size {
      a.key_at(at) == b.key_at(at) and is_same_expr(a.entry_list()[at].value, b.value_at(at))
    }
    (:lookup(a, a_key), :lookup(b, b_key)) => is_same_expr(a, b) and is_same_expr(a_key, b_key)
    (:negation(a), :negation(b)) => is_same_expr(a, b)
    (:junction(a, a_left, a_right), :junction(b, b_left, b_right)) =>
      a == b and is_same_expr(a_left, b_left) and is_same_expr(a_right, b_right)
    (:operation(a, a_left, a_right), :operation(b, b_left, b_right)) =>
      a == b and is_same_expr(a_left, b_left) and is_same_expr(a_right, b_right)
    (:filtered(a, a_operand, a_arguments), :filtered(b, b_operand, b_arguments)) => a == b
      and is_same_expr(a_operand, b_operand)
      and a_arguments.size == b_arguments.size
      and every at in 0..a_arguments.size { is_same_expr(a_arguments[at], b_arguments[at]) }
    (:sum(a), :sum(b)) => are_same_variables(a.variables, b.variables)
      and is_same_expr(a.term, b.term)
      and if a.source is :list(these) and b.source is :list(those) {
        these.size == those.size
          and every at in 0..these.size { is_same_term(these[at], those[at]) }
      } else {
        is_same_expr(a.source, b.source)
      }
    else => identical(one, other.bare())
  }
}

spec fn is_same_term(one: Expr, other: Expr) -> Bool {
  is_same_expr(one, other)
    or (one is :sum(sum) and sum.source is :list([term]) and is_same_term(term, other))
}

spec fn is_same_value(one: Value, other: Value) -> Bool {
  match (one, other) {
    (:list(a, _), :list(b, _)) => a.size == b.size
      and every at in 0..a.size { is_same_value(a[at], b[at]) }
    (:record(a, _), :record(b, _)) => a.size == b.size and every at in 0..a.size {
      a.key_at(at) == b.key_at(at) and is_same_value(a.entry_list()[at].value, b.value_at(at))
    }
    else => identical(one, other)
  }
}
