// Works out as much of a sum as the known values allow. Like a loop, it's unrolled if its passes
// are known, and otherwise it stays.

part proofs/sums

import ./amount { Amount }
import ./exact { added, total_of }
import ./failures { first_failure }
import ./gaps { close_gaps, close_outer_gap, close_sum_gaps }
import ./meaning { World, amount_in, datum_of, meaning, sum_meaning, terms_of, written }
import ./mistakes { hides_nothing, holds }
import ./names { mentions, outer_term_names, term_uses }
import ./once/labels { with_labeled_items }
import ./operators { Misuse, fitting, operand }
import ./output { Pass, during, passes_of, same_meaning }
import ./passes { entries_of, passes_in }
import ./progress { is_finished }
import ./scope { Scope, renaming_is_harmless, unrolling_is_harmless }
import ./simplify { simplify }
import ./tree { Expr, Failure, Sum, Variables }
import ./value { Value }

pub fn simplify_sum(sum: Sum, scope: Scope) -> Expr {
  claim every later: World {
    identical(meaning(result, later), sum_meaning(sum, scope.world(later)))
  }

  claim if scope.settles(sum.source) and scope.settles_term(sum) { is_finished(result) }
  claim scope.can_give_all(result)
  claim every failure: Failure {
    if holds(result, failure) {
      holds(sum.term, failure) or holds(sum.source, failure) or scope.can_add(failure)
    }
  }

  source = close_outer_gap(simplify(sum.source, scope))
  known = entries_of(source) catch failure { return :failure(failure) }
  entries = known else return :sum(Frozen.of(close_sum_gaps(kept_sum(sum, source, scope))))

  // A term that's just a name uses its item no more than once, as in a sum that a stage has left.
  if sum.term is :name(_) { return add_up(unrolled_terms(sum, entries, scope), none) }
  (items, label_owner) = with_labeled_items(entries, sum.variables)
  add_up(unrolled_terms(sum, items, scope), label_owner)
}

// The source may turn out to be empty, so a mistake in the term stays there.
fn kept_sum(sum: Sum, take source: Expr, scope: Scope) -> Sum {
  claim identical(result.source, source)
  claim every later: World {
    if passes_of(meaning(source, later)) is some(passes) {
      terms_of(result, passes, passes.size, later)
        == terms_of(sum, passes, passes.size, scope.world(later))
    }
  }

  claim every name: Text {
    if term_uses(result, name) { scope.can_give(name) }
  }

  claim scope.hides_nothing(result.term, sum.term)

  var inner = copy scope
  used = outer_term_names(sum)
  variables = inner.enter_kept_body(sum.variables, used)
  kept = Sum { term: as_term(simplify(sum.term, inner)), variables, source }
  proof keeps_terms(kept, sum, inner, scope, used)
  kept
}

fn unrolled_terms(sum: Sum, entries: [(Value, Expr)], scope: Scope) -> List<Expr> {
  claim every later: World {
    amounts_of(result, later)
      == terms_of(sum, passes_in(entries, later), entries.size, scope.world(later))
  }

  claim if scope.settles_term(sum) and every entry in entries { is_finished(entry.1) } {
    every term in result { term is :known(_) | :failure(_) }
  }

  claim if every entry in entries { scope.can_give_all(entry.1) } {
    every term in result { scope.can_give_all(term) }
  }

  claim every failure: Failure {
    if any term in result { holds(term, failure) } {
      holds(sum.term, failure)
        or scope.can_add(failure)
        or any entry in entries { holds(entry.1, failure) }
    }
  }

  var inner = copy scope, terms = List<Expr>()
  for at, (key, item) in entries {
    invariant terms.size == at and inner.extends(scope, sum.variables)
    invariant every later: World {
      every i in 0..at {
        amount_in(meaning(terms[i], later))
          == terms_of(sum, passes_in(entries, later), entries.size, scope.world(later))[i]
      }
    }

    inner.enter_pass(sum.variables, key, item)
    proof unrolls_term(sum, key, item, inner, scope)
    terms.push(as_term(simplify(sum.term, inner)))
  }

  terms
}

// Returns a failure in the place of a term that could never be added.
fn as_term(take term: Expr) -> Expr {
  claim every later: World {
    amount_in(meaning(result, later)) == amount_in(meaning(term, later))
  }

  claim if is_finished(term) { result is :known(_) | :failure(_) }
  claim every name: Text {
    if mentions(result, name) { mentions(term, name) }
  }

  claim hides_nothing(result, [term])

  if first_failure(term) is some(failure) { return :failure(failure) }
  if term is :known(value) {
    _ = operand("sum", value) catch misuse { return mistake(misuse) }
  }

  close_gaps(term)
}

// Only the terms before the first one that waits are added now. Adding a later one early could
// change whether the running total passes the limit.
fn add_up(terms: [Expr], label_owner: Variables?) -> Expr {
  claim every later: World {
    identical(meaning(result, later), written(total_of(amounts_of(terms, later))))
  }

  claim if every term in terms { term is :known(_) | :failure(_) } { is_finished(result) }
  claim every name: Text {
    if mentions(result, name) {
      any term in terms { mentions(term, name) }
    }
  }

  claim hides_nothing(result, terms)

  if terms.find_where(term => term is :failure(_)) is some(at) {
    proof one_more_term(terms, at)
    return terms[at]
  }

  var total = Amount.zero()
  for at, term in terms {
    invariant every later: World { total_of(amounts_of(terms, later)[..at]) == total }

    proof one_more_term(terms, at)
    :known(value) = term else return waiting_sum(terms, at, total, label_owner)
    total = fitting(total.plus(operand("sum", value))) catch misuse { return mistake(misuse) }
  }

  :known(:number(total.number()))
}

// The terms go side by side in a list, since a chain of `+` would be as deep as it's long.
fn waiting_sum(terms: [Expr], added_count: Size, total: Amount, label_owner: Variables?) -> Expr {
  require added_count <= terms.size
  claim every later: World {
    if total_of(amounts_of(terms, later)[..added_count]) == total {
      identical(meaning(result, later), written(total_of(amounts_of(terms, later))))
    }
  }

  claim every name: Text {
    if mentions(result, name) {
      any term in terms { mentions(term, name) }
    }
  }

  claim hides_nothing(result, terms)

  start: List<Expr> = if total == Amount.zero() { [] } else { [:known(:number(total.number()))] }
  prove every later: World {
    if total_of(amounts_of(terms, later)[..added_count]) == total {
      total_of(amounts_of(start + terms[added_count..], later))
        == total_of(amounts_of(terms, later))
    }
  } by {
    spec amounts = amounts_of(terms, later)
    prove total_of(amounts_of(start, later)) == total
    prove amounts_of(start + terms[added_count..], later)
      == amounts_of(start, later) + amounts[added_count..]
    prove amounts[..added_count] + amounts[added_count..] == amounts
    prove total_of(amounts_of(start, later) + amounts[added_count..]) == total_of(amounts) by {
      same_start(amounts_of(start, later), amounts[..added_count], amounts[added_count..])
    }
  }

  sum_of_items(start + terms[added_count..], label_owner)
}

// Only the sum's own term sees its variable, so that can't hide a name in the items.
fn sum_of_items(take items: List<Expr>, label_owner: Variables?) -> Expr {
  claim every later: World {
    identical(meaning(result, later), written(total_of(amounts_of(items, later))))
  }

  claim every name: Text {
    if mentions(result, name) {
      any item in items { mentions(item, name) }
    }
  }

  claim hides_nothing(result, items)

  :sum(Frozen.of(Sum {
    term: :name("term"),
    variables: Variables { key: none, item: "term" },
    source: :list(Frozen.of(items)),
    label_owner,
  }))
}

fn mistake(misuse: Misuse) -> Expr { :failure(:found(misuse.message)) }
