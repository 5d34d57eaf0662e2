// Proves that renaming and unrolling never mix a loop's variable up with another name.

part of scope

pub proof fn looks_up(scope: Scope, later: World, name: Text) {
  claim identical(field(scope.world(later).fields, name), meaning(scope.stands_for(name), later))
}

// Each name that a body uses means the same after its variables are renamed.
pub proof fn renaming_is_harmless(
  inner: Scope,
  outer: Scope,
  written: Variables,
  renamed: Variables,
  used: Set<Text>,
  pass: Pass,
  later: World,
) {
  require inner.is_renaming(outer, written, renamed, used)

  spec after = during(renamed, pass, later)
  spec before = during(written, pass, outer.world(later))
  claim every name: Text {
    if is_variable(written, name) or used.has(name) { agree(inner.world(after), before, name) }
  } by {
    looks_up(inner, after, name)
    looks_up(outer, later, name)
    if used.has(name) and not is_variable(written, name) {
      same_meaning(outer.stands_for(name), after, later)
    }
  }
}

// Each name means the same with one pass's key and item written in the place of its variables.
pub proof fn unrolling_is_harmless(
  inner: Scope,
  outer: Scope,
  variables: Variables,
  key: Value,
  item: Expr,
  later: World,
) {
  require inner.extends(outer, variables) and inner.is_in_pass(variables, key, item)

  spec pass = Pass { key: datum_of(key), item: meaning(item, later) }
  claim every name: Text {
    agree(inner.world(later), during(variables, pass, outer.world(later)), name)
  } by {
    finds_variable(variables, pass, outer.world(later))
    looks_up(inner, later, name)
  }
}
