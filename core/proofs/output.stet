// Facts about a template's text, which follow from its definition alone.

part of output

pub proof fn finds_variable(variables: Variables, pass: Pass, world: World) {
  claim every name: Text {
    identical(
      field(during(variables, pass, world).fields, name),
      if variables.key == name {
        pass.key
      } else if variables.item == name {
        pass.item
      } else {
        field(world.fields, name)
      },
    )
  }
}

pub spec fn agree(one: World, other: World, name: Text) -> Bool {
  identical(field(one.fields, name), field(other.fields, name))
}

// Only the names that an expression mentions affect its meaning.
pub proof fn same_meaning(expr: Expr, one: World, other: World) {
  require every name: Text {
    if mentions(expr, name) { agree(one, other, name) }
  }

  claim identical(meaning(expr, one), meaning(expr, other))

  if expr is :list(items) {
    prove every item in items { identical(meaning(item, one), meaning(item, other)) } by {
      same_meaning(item, one, other)
    }
  } else if expr is :record(fields) {
    prove every at in 0..fields.size {
      identical(
        meaning(fields.entry_list()[at].value, one),
        meaning(fields.entry_list()[at].value, other),
      )
    } by {
      same_meaning(fields.entry_list()[at].value, one, other)
    }
  } else if expr is :labeled(labeled) {
    same_meaning(labeled.expr, one, other)
  } else if expr is :negation(operand) {
    same_meaning(operand, one, other)
  } else if expr is :filtered(_, operand, arguments) {
    same_meaning(operand, one, other)
    prove every each in arguments { identical(meaning(each, one), meaning(each, other)) } by {
      same_meaning(each, one, other)
    }
  } else if expr is :lookup(left, right) | :junction(_, left, right) | :operation(_, left, right) {
    same_meaning(left, one, other)
    same_meaning(right, one, other)
  } else if expr is :sum(sum) {
    same_meaning(sum.source, one, other)
    if passes_of(meaning(sum.source, one)) is some(passes) {
      prove every pass in passes {
        identical(
          meaning(sum.term, during(sum.variables, pass, one)),
          meaning(sum.term, during(sum.variables, pass, other)),
        )
      } by {
        finds_variable(sum.variables, pass, one)
        same_meaning(sum.term, during(sum.variables, pass, one), during(sum.variables, pass, other))
      }
    }
  }
}

// Only the names that a template uses affect its text.
pub proof fn same_output(block: [Node], one: World, other: World) {
  require every name: Text {
    if block_uses(block, name) { agree(one, other, name) }
  }

  claim output(block, one) == output(block, other)

  prove every node in block { node_output(node, one) == node_output(node, other) } by {
    same_node_output(node, one, other)
  }
}

proof fn same_node_output(node: Node, one: World, other: World) {
  require every name: Text {
    if node_uses(node, name) { agree(one, other, name) }
  }

  claim node_output(node, one) == node_output(node, other)

  if node is :blank(blank) {
    same_meaning(blank.expr, one, other)
  } else if node is :choice(choice) {
    prove every branch in choice.branches {
      identical(attempt(branch, one), attempt(branch, other))
    } by {
      same_meaning(branch.condition.expr, one, other)
      same_output(branch.body, one, other)
    }

    same_output(choice.otherwise, one, other)
  } else if node is :labeled_pass(pass) {
    same_output(pass.body, one, other)
  } else if node is :for_each(for_each) {
    same_meaning(for_each.source.expr, one, other)
    if passes_of(meaning(for_each.source.expr, one)) is some(passes) {
      same_loop_output(for_each, passes, passes.size, one, other)
    }
  }
}

proof fn same_loop_output(for_each: Loop, passes: [Pass], count: Int, one: World, other: World) {
  require every name: Text {
    if body_uses(for_each, name) { agree(one, other, name) }
  }

  claim loop_output(for_each, passes, count, one) == loop_output(for_each, passes, count, other)

  if 0 < count <= passes.size {
    pass = passes[count - 1]
    same_output(
      for_each.body,
      during(for_each.variables, pass, one),
      during(for_each.variables, pass, other),
    )
    same_loop_output(for_each, passes, count - 1, one, other)
  }
}

pub proof fn adds_node(block: [Node], node: Node) {
  claim every later: World {
    output(block + [node], later) == followed(output(block, later), node_output(node, later))
  }
}

pub proof fn one_more_node(block: [Node], at: Int, world: World) {
  require 0 <= at < block.size
  claim output(block[..at + 1], world)
    == followed(output(block[..at], world), node_output(block[at], world))
  claim if node_output(block[at], world) is none { output(block, world) is none }

  spoils_all(block.map(node => node_output(node, world)), at)
}

proof fn spoils_all(texts: [List<u8>?], at: Int) {
  require 0 <= at < texts.size
  claim if texts[at] is none { together(texts) is none }

  if at < texts.size - 1 { spoils_all(texts[..texts.size - 1], at) }
}

pub proof fn spoils_loop(for_each: Loop, passes: [Pass], at: Int, count: Int, world: World) {
  require 0 <= at < count <= passes.size
  claim if output(for_each.body, during(for_each.variables, passes[at], world)) is none {
    loop_output(for_each, passes, count, world) is none
  }

  if at < count - 1 { spoils_loop(for_each, passes, at, count - 1, world) }
}

pub proof fn chooses_in_order(first: [Attempt], second: [Attempt], otherwise: List<u8>?) {
  claim chosen(first + second, otherwise) == chosen(first, chosen(second, otherwise))

  if second.last() is some(last) {
    chooses_in_order(
      first,
      second[..second.size - 1],
      if last is :taken(text) { text } else { otherwise },
    )
  }
}
