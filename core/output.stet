// The text that a template gives when all of its values are given at once. Only claims use this
// module. Each text is none if filling fails.

part proofs/output

import ./meaning { Datum, Field, World, counted, field, meaning, truth }
import ./names { block_uses, body_uses, mentions, node_uses }
import ./tree { Branch, Expr, Loop, Node, Variables }

pub spec fn output(block: [Node], world: World) -> List<u8>? {
  together(block.map(node => node_output(node, world)))
}

pub spec fn node_output(node: Node, world: World) -> List<u8>? {
  match node {
    :text(text) => text.bytes
    :blank(blank) => shown(meaning(blank.expr, world))
    :choice(choice) =>
      chosen(choice.branches.map(branch => attempt(branch, world)), output(choice.otherwise, world))
    :for_each(for_each) => {
      passes = passes_of(meaning(for_each.source.expr, world)) else return none
      loop_output(for_each, passes, passes.size, world)
    }
    :labeled_pass(pass) => output(pass.body, world)
  }
}

pub spec fn together(texts: [List<u8>?]) -> List<u8>? {
  if texts.size == 0 { return [] }
  followed(together(texts[..texts.size - 1]), texts[texts.size - 1])
}

pub spec fn followed(first: List<u8>?, second: List<u8>?) -> List<u8>? {
  if first is some(a) and second is some(b) { a + b } else { none }
}

pub spec fn shown(datum: Datum) -> List<u8>? {
  match datum {
    :simple(:bool(holds)) => if holds { "true".bytes } else { "false".bytes }
    :simple(:number(number)) => number.source.bytes
    :simple(:text(text)) => text.value.bytes
    else => none
  }
}

// What comes of reaching one branch of an `if`.
pub spec type Attempt = skipped | taken(List<u8>?)

pub spec fn attempt(branch: Branch, world: World) -> Attempt {
  match truth(meaning(branch.condition.expr, world)) {
    :yes => :taken(output(branch.body, world))
    :no => :skipped
    :mistake => :taken(none)
  }
}

// The text of the first branch that isn't skipped.
pub spec fn chosen(attempts: [Attempt], otherwise: List<u8>?) -> List<u8>? {
  if attempts.size == 0 { return otherwise }
  last = attempts[attempts.size - 1]
  chosen(attempts[..attempts.size - 1], if last is :taken(text) { text } else { otherwise })
}

pub spec data Pass { key: Datum, item: Datum }

pub spec fn passes_of(source: Datum) -> List<Pass>? {
  match source {
    :list(items) => range_list(0, items.size)
      .map(at => Pass { key: counted(at), item: items.get(at) else :mistake })
    :record(fields) => fields.map(each => Pass { key: :simple(:text(each.name)), item: each.datum })
    :mistake | :absent | :simple(_) => none
  }
}

// The text of a loop's first `count` passes.
pub spec fn loop_output(for_each: Loop, passes: [Pass], count: Int, world: World) -> List<u8>? {
  if count <= 0 or count > passes.size { return [] }
  followed(
    loop_output(for_each, passes, count - 1, world),
    output(for_each.body, during(for_each.variables, passes[count - 1], world)),
  )
}

// The world in a loop's body or a sum's term, where its variables hide any other names that are
// spelled the same.
pub spec fn during(variables: Variables, pass: Pass, world: World) -> World {
  item = Field { name: Frozen.of(variables.item), datum: pass.item }
  key = variables.key else return World { fields: [item] + world.fields }
  World { fields: [Field { name: Frozen.of(key), datum: pass.key }] + ([item] + world.fields) }
}
