// Works out as much of a sum as the known values allow. Like a loop, it's unrolled if its passes
// are known, and otherwise it stays.

import ./amount { Amount }
import ./meaning { World, amount_in, meaning, sum_meaning, terms_of, written }
import ./mistakes { hides_nothing, holds }
import ./names { mentions, outer_term_names }
import ./operators { Misuse, fitting, operand }
import ./passes { entries_of, passes_in }
import ./progress { is_finished }
import ./scope { Scope }
import ./simplify { simplify }
import ./tree { Expr, Failure, Sum, Variables }
import ./value { Value }

pub fn simplify_sum(sum: Sum, scope: Scope) -> Expr {
  source = simplify(sum.source, scope)
  known = entries_of(source) catch failure { return :failure(failure) }
  entries = known else return :sum(Frozen.of(kept_sum(sum, source, scope)))
  add_up(unrolled_terms(sum, entries, scope))
}

// The source may turn out to be empty, so a mistake in the term stays there.
fn kept_sum(sum: Sum, take source: Expr, scope: Scope) -> Sum {
  var inner = copy scope
  used = outer_term_names(sum)
  variables = inner.enter_kept_body(sum.variables, used)
  Sum { term: as_term(simplify(sum.term, inner)), variables, source }
}

fn unrolled_terms(sum: Sum, entries: [(Value, Expr)], scope: Scope) -> List<Expr> {
  var inner = copy scope, terms = List<Expr>()
  for (key, item) in entries {
    inner.enter_pass(sum.variables, key, item)
    terms.push(as_term(simplify(sum.term, inner)))
  }

  terms
}

// Returns a failure in the place of a term that could never be added.
fn as_term(take term: Expr) -> Expr {
  if term.first_failure() is some(failure) { return :failure(failure) }
  if term is :known(value) {
    _ = operand("sum", value) catch misuse { return mistake(misuse) }
  }

  term
}

// Only the terms before the first one that waits are added now. Adding a later one early could
// change whether the running total passes the limit.
fn add_up(terms: [Expr]) -> Expr {
  if terms.first_where(term => term is :failure(_)) is some(failure) { return failure }

  var total = Amount.zero()
  for at, term in terms {
    :known(value) = term else return waiting_sum(total, terms[at..])
    total = fitting(total.plus(operand("sum", value))) catch misuse { return mistake(misuse) }
  }

  :known(:number(total.number()))
}

// The terms go side by side in a list, since a chain of `+` would be as deep as it's long. Only the
// sum's own term sees its variable, so that can't hide a name in them.
fn waiting_sum(total: Amount, rest: [Expr]) -> Expr {
  start: List<Expr> = if total == Amount.zero() { [] } else { [:known(:number(total.number()))] }
  :sum(Frozen.of(Sum {
    term: :name("term"),
    variables: Variables { key: none, item: "term" },
    source: :list(Frozen.of(start + rest)),
  }))
}

fn mistake(misuse: Misuse) -> Expr { :failure(:found(misuse.message)) }
