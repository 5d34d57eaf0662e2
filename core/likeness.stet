// Shows that only a `default` can tell something that isn't there from a mistake, which is why a
// stage may close the gaps that none can reach. Only claims use this module.

import ./meaning {
  Datum, World, amount_in, field, has_mistake, meaning, picked, sum_meaning, terms_of,
}
import ./output {
  Pass, agree, attempt, during, finds_variable, loop_output, node_output, output, passes_of,
  same_meaning,
}
import ./names { is_variable, mentions }
import ./reach { block_reaches, loop_variable_reaches, node_reaches, reaches, sum_variable_reaches }
import ./tree { Expr, Loop, Node, Sum, Variables }

// Whether the two are the same, except that either may have a mistake where the other is absent.
pub spec fn is_like(one: Datum, other: Datum) -> Bool {
  claim if result {
    identical(one, other) or (has_mistake(one) and has_mistake(other))
  }

  claim if identical(one, other) { result }

  match (one, other) {
    (:mistake | :absent, :mistake | :absent) => true
    (:list(a), :list(b)) => a.size == b.size and every at in 0..a.size { is_like(a[at], b[at]) }
    (:record(a), :record(b)) => a.size == b.size and every at in 0..a.size {
      identical(a[at].name, b[at].name) and is_like(a[at].datum, b[at].datum)
    }
    else => identical(one, other)
  }
}

spec fn are_like_worlds(one: World, other: World) -> Bool {
  every name: Text { is_like(field(one.fields, name), field(other.fields, name)) }
}

spec fn are_like_passes(one: [Pass], other: [Pass]) -> Bool {
  one.size == other.size and every at in 0..one.size {
    identical(one[at].key, other[at].key) and is_like(one[at].item, other[at].item)
  }
}

pub proof fn like_picks(whole: Datum, other_whole: Datum, key: Datum, other_key: Datum) {
  require is_like(whole, other_whole) and is_like(key, other_key)
  claim is_like(picked(whole, key), picked(other_whole, other_key))
}

proof fn like_passes(one: Datum, other: Datum) {
  require is_like(one, other)
  claim match (passes_of(one), passes_of(other)) {
    (some(a), some(b)) => are_like_passes(a, b)
    (none, none) => true
    else => false
  }
}

proof fn like_pass(variables: Variables, a: Pass, b: Pass, one: World, other: World) {
  require identical(a.key, b.key) and is_like(a.item, b.item) and are_like_worlds(one, other)
  claim are_like_worlds(during(variables, a, one), during(variables, b, other))
}

proof fn like_meaning(expr: Expr, one: World, other: World) {
  require are_like_worlds(one, other)
  require every name: Text {
    if reaches(expr, name) { agree(one, other, name) }
  }

  claim is_like(meaning(expr, one), meaning(expr, other))

  if expr is :list(items) {
    prove every item in items { is_like(meaning(item, one), meaning(item, other)) } by {
      like_meaning(item, one, other)
    }
  } else if expr is :record(fields) {
    prove every at in 0..fields.size {
      is_like(
        meaning(fields.entry_list()[at].value, one),
        meaning(fields.entry_list()[at].value, other),
      )
    } by {
      like_meaning(fields.entry_list()[at].value, one, other)
    }
  } else if expr is :labeled(labeled) {
    like_meaning(labeled.expr, one, other)
  } else if expr is :negation(operand) {
    like_meaning(operand, one, other)
  } else if expr is :filtered(filter, operand, arguments) {
    if filter == :default {
      same_meaning(operand, one, other)
    } else {
      like_meaning(operand, one, other)
    }

    prove every each in arguments { is_like(meaning(each, one), meaning(each, other)) } by {
      like_meaning(each, one, other)
    }
  } else if expr is :lookup(left, right) | :junction(_, left, right) | :operation(_, left, right) {
    like_meaning(left, one, other)
    like_meaning(right, one, other)
    like_picks(meaning(left, one), meaning(left, other), meaning(right, one), meaning(right, other))
  } else if expr is :sum(sum) {
    like_meaning(sum.source, one, other)
    if sum_variable_reaches(sum) { same_meaning(sum.source, one, other) }
    like_sums(sum, sum, one, other)
  }
}

// The two sums differ only in their sources.
pub proof fn like_sums(a: Sum, b: Sum, one: World, other: World) {
  require identical(a.term, b.term) and a.variables == b.variables
  require if sum_variable_reaches(a) { identical(meaning(a.source, one), meaning(b.source, other)) }
  require every name: Text {
    if reaches(a.term, name) and not is_variable(a.variables, name) { agree(one, other, name) }
  }

  require is_like(meaning(a.source, one), meaning(b.source, other)) and are_like_worlds(one, other)
  claim identical(sum_meaning(a, one), sum_meaning(b, other))

  like_passes(meaning(a.source, one), meaning(b.source, other))
  if passes_of(meaning(a.source, one)) is some(these)
      and passes_of(meaning(b.source, other)) is some(those) {
    prove every at in 0..these.size {
      amount_in(meaning(a.term, during(a.variables, these[at], one)))
        == amount_in(meaning(a.term, during(a.variables, those[at], other)))
    } by {
      like_pass(a.variables, these[at], those[at], one, other)
      like_meaning(
        a.term,
        during(a.variables, these[at], one),
        during(a.variables, those[at], other),
      )
    }
  }
}

proof fn like_output(block: [Node], one: World, other: World) {
  require are_like_worlds(one, other)
  require every name: Text {
    if block_reaches(block, name) { agree(one, other, name) }
  }

  claim output(block, one) == output(block, other)

  prove every node in block { node_output(node, one) == node_output(node, other) } by {
    like_node_output(node, one, other)
  }
}

proof fn like_node_output(node: Node, one: World, other: World) {
  require are_like_worlds(one, other)
  require every name: Text {
    if node_reaches(node, name) { agree(one, other, name) }
  }

  claim node_output(node, one) == node_output(node, other)

  if node is :blank(blank) {
    like_meaning(blank.expr, one, other)
  } else if node is :choice(choice) {
    prove every branch in choice.branches {
      identical(attempt(branch, one), attempt(branch, other))
    } by {
      like_output(branch.body, one, other)
    }
  } else if node is :for_each(for_each) {
    if loop_variable_reaches(for_each) { same_meaning(for_each.source.expr, one, other) }
    like_loops(for_each, for_each, one, other)
  }
}

// Whether the worlds agree on each name from outside the loop that reaches a `default` in its body.
spec fn agree_outside(for_each: Loop, one: World, other: World) -> Bool {
  every name: Text {
    if block_reaches(for_each.body, name) and not is_variable(for_each.variables, name) {
      agree(one, other, name)
    }
  }
}

// The two loops differ only in their sources.
pub proof fn like_loops(a: Loop, b: Loop, one: World, other: World) {
  require identical(a.body, b.body) and a.variables == b.variables and agree_outside(a, one, other)
  require if loop_variable_reaches(a) {
    identical(meaning(a.source.expr, one), meaning(b.source.expr, other))
  }

  require is_like(meaning(a.source.expr, one), meaning(b.source.expr, other))
  require are_like_worlds(one, other)
  claim node_output(:for_each(a), one) == node_output(:for_each(b), other)

  if passes_of(meaning(a.source.expr, one)) is some(these)
      and passes_of(meaning(b.source.expr, other)) is some(those) {
    like_loop_output(a, b, these, those, these.size, one, other)
  }
}

proof fn like_loop_output(
  a: Loop,
  b: Loop,
  these: [Pass],
  those: [Pass],
  count: Int,
  one: World,
  other: World,
) {
  require identical(a.body, b.body) and a.variables == b.variables and agree_outside(a, one, other)
  require if loop_variable_reaches(a) { identical(these, those) }
  require are_like_passes(these, those) and are_like_worlds(one, other)
  claim loop_output(a, these, count, one) == loop_output(b, those, count, other)

  if 0 < count <= these.size {
    (this, that) = (these[count - 1], those[count - 1])
    like_output(a.body, during(a.variables, this, one), during(a.variables, that, other))
    like_loop_output(a, b, these, those, count - 1, one, other)
  }
}
