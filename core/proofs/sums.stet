// The terms and lemmas that a sum's steps are proved with.

part of sums

spec fn amounts_of(terms: [Expr], later: World) -> [Amount?] {
  terms.map(term => amount_in(meaning(term, later)))
}

// Terms with the same total can take each other's place at the start of a sum.
proof fn same_start(one: [Amount?], other: [Amount?], rest: [Amount?]) {
  claim if total_of(one) == total_of(other) { total_of(one + rest) == total_of(other + rest) }

  if rest.size > 0 { same_start(one, other, rest[..rest.size - 1]) }
}

proof fn one_more_term(terms: [Expr], at: Int) {
  require 0 <= at < terms.size
  claim every later: World {
    amounts = amounts_of(terms, later)
    next = if total_of(amounts[..at]) is some(a) and amounts[at] is some(b) {
      added(a, b)
    } else {
      none
    }

    total_of(amounts[..at + 1]) == next and (next is not none or total_of(amounts) is none)
  }
}

proof fn keeps_term(
  kept: Sum,
  original: Sum,
  inner: Scope,
  outer: Scope,
  used: Set<Text>,
  pass: Pass,
  later: World,
) {
  require inner.is_renaming(outer, original.variables, kept.variables, used)
  require every name: Text { used.has(name) == term_uses(original, name) }

  spec after = inner.world(during(kept.variables, pass, later))
  spec before = during(original.variables, pass, outer.world(later))
  claim identical(meaning(original.term, after), meaning(original.term, before))

  renaming_is_harmless(inner, outer, original.variables, kept.variables, used, pass, later)
  same_meaning(original.term, after, before)
}

proof fn unrolls_term(sum: Sum, key: Value, item: Expr, inner: Scope, outer: Scope) {
  require inner.extends(outer, sum.variables) and inner.is_in_pass(sum.variables, key, item)
  claim every later: World {
    pass = Pass { key: datum_of(key), item: meaning(item, later) }
    identical(
      meaning(sum.term, inner.world(later)),
      meaning(sum.term, during(sum.variables, pass, outer.world(later))),
    )
  } by {
    unrolling_is_harmless(inner, outer, sum.variables, key, item, later)
    same_meaning(
      sum.term,
      inner.world(later),
      during(
        sum.variables,
        Pass { key: datum_of(key), item: meaning(item, later) },
        outer.world(later),
      ),
    )
  }
}

proof fn keeps_terms(kept: Sum, original: Sum, inner: Scope, outer: Scope, used: Set<Text>) {
  require inner.is_renaming(outer, original.variables, kept.variables, used)
  require every name: Text { used.has(name) == term_uses(original, name) }
  require every world: World {
    amount_in(meaning(kept.term, world)) == amount_in(meaning(original.term, inner.world(world)))
  }

  claim every later: World {
    if passes_of(meaning(kept.source, later)) is some(passes) {
      terms_of(kept, passes, passes.size, later)
        == terms_of(original, passes, passes.size, outer.world(later))
    }
  } by {
    if passes_of(meaning(kept.source, later)) is some(passes) {
      prove every pass in passes {
        amount_in(meaning(kept.term, during(kept.variables, pass, later)))
          == amount_in(meaning(original.term, during(original.variables, pass, outer.world(later))))
      } by {
        keeps_term(kept, original, inner, outer, used, pass, later)
      }
    }
  }
}
