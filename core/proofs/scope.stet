// Proves that renaming and unrolling never mix a loop's variable up with another name.

part of scope

pub proof fn looks_up(scope: Scope, later: World, name: Text) {
  claim identical(field(scope.world(later).fields, name), meaning(scope.stands_for(name), later))
}

// A loop's body gives the same text after its variables are renamed.
pub proof fn renaming_is_harmless(
  inner: Scope,
  outer: Scope,
  for_each: Loop,
  key: Text?,
  item: Text,
  pass: Pass,
  later: World,
) {
  require inner.is_renaming(outer, for_each, key, item)

  spec renamed = during(key, item, pass, later)
  spec written = during(for_each.key, for_each.item, pass, outer.world(later))
  claim output(for_each.body, inner.world(renamed)) == output(for_each.body, written)

  finds_variable(key, item, pass, later)
  finds_variable(for_each.key, for_each.item, pass, outer.world(later))
  prove every name: Text {
    if block_uses(for_each.body, name) { agree(inner.world(renamed), written, name) }
  } by {
    looks_up(inner, renamed, name)
    looks_up(outer, later, name)
    if not is_variable(for_each, name) { same_meaning(outer.stands_for(name), renamed, later) }
  }

  same_output(for_each.body, inner.world(renamed), written)
}

// A loop's body gives the same text with one pass's key and item written into it.
pub proof fn unrolling_is_harmless(
  inner: Scope,
  outer: Scope,
  for_each: Loop,
  key: Value,
  item: Expr,
  later: World,
) {
  require inner.extends(outer, for_each) and inner.is_in_pass(for_each, key, item)

  spec pass = Pass { key: datum_of(key), item: meaning(item, later) }
  spec written = during(for_each.key, for_each.item, pass, outer.world(later))
  claim output(for_each.body, inner.world(later)) == output(for_each.body, written)

  finds_variable(for_each.key, for_each.item, pass, outer.world(later))
  prove every name: Text { agree(inner.world(later), written, name) } by {
    looks_up(inner, later, name)
  }

  same_output(for_each.body, inner.world(later), written)
}
