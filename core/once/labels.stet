// A variable can be used any number of times, so what it stands for mustn't be copied to each use
// unless it's short and quick. Anything else is given a label, from which bindings.stet writes it
// once. A label changes nothing about what an expression means.
//
// A waiting expression is wrapped in an `Expr.labeled`. A known list or record has to stay a value,
// for the stage to work with, so its label goes in its `Origin`. `label_of` and `opened` hide that
// difference from the rest of this folder.

import ../failures { first_failure }
import ../gaps { close_gaps, close_outer_gap, has_gap, has_outer_gap, is_gap }
import ../likeness { is_like }
import ../meaning { World, has_mistake, meaning }
import ../mistakes { found_failures, hides_nothing, holds }
import ../names { add_names, mentions }
import ../passes { passes_in }
import ../progress { is_finished }
import ../reach { reaches, reaching_names }
import ../tree { Expr, Failure, Variables, list_of, record_of }
import ../value { Origin, Value }
import ../walks { parts_of }
import ./sizes { is_copyable, is_small }

// Within one pass of a loop or a sum, two expressions with the same label are the same.
pub data Label {
  // The offset of the variables of the loop or the sum.
  site: Size,
  // The positions that lead to it through the lists and records of the pass's item.
  path: List<Size> = [],
  form: Form = :open,
}

// Which of an expression's gaps have been closed. That depends on where it's used.
pub type Form = open | outer_closed | closed

// The other fields hold all that a stage asks about `expr`, so that a use never has to look through
// it. One labeled expression can use another twice, so that could take exponential time.
pub type Labeled {
  pub readonly label: Label,
  pub readonly expr: Expr,
  pub readonly names: Set<Text>,
  pub readonly reaching_names: Set<Text>,
  pub readonly found_failures: List<Failure>,
  pub readonly first_failure: Failure?,
  // Each of these is none if there's no such gap to close.
  pub readonly closed: Expr?,
  pub readonly outer_closed: Expr?,
}
  claim @expr is not :known(_) | :failure(_) | :labeled(_)
  claim every name: Text { @names.has(name) == mentions(@expr, name) }
  claim every name: Text { @reaching_names.has(name) == reaches(@expr, name) }
  claim every failure: Failure {
    @found_failures.has(failure) == (failure is :found(_) and holds(@expr, failure))
  }

  claim if @first_failure is some(failure) {
    (failure is :found(_) or holds(@expr, failure))
      and (@expr is :list(_) | :record(_) or is_gap(@expr))
      and every later: World { has_mistake(meaning(@expr, later)) }
  } else {
    not is_finished(@expr)
  }

  claim if @closed is some(closed) {
    closes(closed, @expr)
      and every later: World { is_like(meaning(closed, later), meaning(@expr, later)) }
  } else {
    not is_gap(@expr)
  }

  claim if @outer_closed is some(closed) {
    closes(closed, @expr) and every later: World {
      identical(meaning(closed, later), meaning(@expr, later))
        or (meaning(@expr, later) is :absent and meaning(closed, later) is :mistake)
    }
  } else {
    not is_gap(@expr)
  }

// Reads the label, wherever it's kept.
internal fn label_of(expr: Expr) -> Label? {
  match expr {
    :labeled(labeled) => labeled.label
    :known(:list(_, :labeled(label)) | :record(_, :labeled(label))) => label.value
    else => none
  }
}

// Takes the label off, wherever it's kept. A known list or record that a stage put together comes
// back with its parts as expressions, since each may have a label or an origin of its own. That's
// no longer a simplified expression, so a stage has to use `bare` instead.
internal fn opened(expr: Expr) -> Expr {
  claim every later: World { identical(meaning(result, later), meaning(expr, later)) }
  claim every name: Text { mentions(result, name) == mentions(expr, name) }
  claim every failure: Failure { holds(result, failure) == holds(expr, failure) }

  match expr {
    :known(:list(items, none | :labeled(_))) =>
      :list(Frozen.of(items.map(item => Expr.known(item))))
    :known(:record(fields, none | :labeled(_))) => :record(Frozen.of(known_exprs(fields)))
    else => expr.bare()
  }
}

// Returns the parts of `opened(expr)`, without first copying an expression that needs no opening.
internal fn opened_parts(expr: Expr) -> List<Expr> {
  if expr is :known(:list(_, _) | :record(_, _)) {
    parts_of(opened(expr))
  } else {
    parts_of(expr.bare())
  }
}

fn known_exprs(fields: Map<Text, Value>) -> Map<Text, Expr> {
  claim result.size == fields.size and every at in 0..fields.size {
    result.key_at(at) == fields.key_at(at)
      and identical(result.value_at(at), :known(fields.value_at(at)))
  }

  var exprs = Map<Text, Expr>()
  for at in 0..fields.size {
    invariant exprs.size == at and every i in 0..at { exprs.key_at(i) == fields.key_at(i) }
    invariant every i in 0..at { identical(exprs.value_at(i), :known(fields.value_at(i))) }

    prove every i in 0..at { fields.key_at(i) != fields.key_at(at) } by {
      map_row(fields, i)
      map_row(fields, at)
    }

    prove not exprs.has(fields.key_at(at))
    exprs[fields.key_at(at)] = :known(fields.value_at(at))
  }

  exprs
}

// Labels the items of a loop or a sum that's about to be unrolled. If any needed a label, this also
// returns the variables as the labels' owner, which has to be kept with what's left of each pass.
pub fn with_labeled_items(
  take entries: List<(Value, Expr)>,
  variables: Variables,
) -> (List<(Value, Expr)>, Variables?) {
  claim every later: World {
    identical(passes_in(result.0, later), passes_in(entries, later))
  }

  claim result.0.size == entries.size
    and every at in 0..entries.size { stands_in(result.0[at].1, entries[at].1) }

  if not entries.any(entry => needs_label(entry.1)) { return (entries, none) }
  label = Label { site: variables.offset }
  (entries.map(entry => (entry.0, with_labels(entry.1, label))), variables)
}

// Each part of a list or a record can be picked out by itself, so each gets its own label.
fn with_labels(expr: Expr, label: Label) -> Expr {
  claim stands_in(result, expr)

  if not needs_label(expr) { return expr }
  match opened(expr) {
    // The `not` stays outside, where another one can cancel it.
    // allow(may-not-terminate): each call is on a part of the expression.
    :negation(operand) => :negation(Frozen.of(with_labels(operand, label)))
    :list(items) => labeled(list_with_labels(items, label), label)
    :record(fields) => labeled(record_with_labels(fields, label), label)
    else => labeled(expr, label)
  }
}

fn list_with_labels(items: Frozen<List<Expr>>, label: Label) -> Expr {
  claim stands_in(result, :list(items))
  claim if every item in items { is_finished(item) } { is_finished(result) }

  parts = List.filled_by(items.size, at => with_labels(items[at], label.of_part(at)))
  prove every at in 0..items.size { stands_in(parts[at], items[at]) }
  list_of(parts, label.origin())
}

fn record_with_labels(fields: Frozen<Map<Text, Expr>>, label: Label) -> Expr {
  claim stands_in(result, :record(fields))
  claim if every at in 0..fields.size { is_finished(fields.value_at(at)) } { is_finished(result) }

  var parts = copy fields.value
  for at in 0..fields.size {
    parts[fields.key_at(at)] = with_labels(fields.value_at(at), label.of_part(at))
  }

  prove parts.size == fields.size and every at in 0..fields.size {
    parts.key_at(at) == fields.key_at(at) and stands_in(parts.value_at(at), fields.value_at(at))
  }

  record_of(parts, label.origin())
}

fn Label.of_part(self, at: Size) -> Label { Label { ..self, path: @path + [at] } }

fn Label.origin(self) -> Origin { :labeled(Frozen.of(self)) }

fn Label.in_form(self, form: Form) -> Label { Label { ..self, form } }

fn labeled(take expr: Expr, label: Label) -> Expr {
  claim identical(result, expr) or (result is :labeled(labeled) and identical(labeled.expr, expr))

  if expr is :known(_) or not needs_label(expr) { return expr }

  var names = Set<Text>()
  add_names(edit names, expr)
  :labeled(Frozen.of(Labeled {
    label,
    names,
    reaching_names: reaching_names(expr),
    found_failures: found_failures(expr),
    first_failure: first_failure(expr),
    // allow(may-not-terminate): each call has fewer gaps to close.
    closed: if has_gap(expr) { labeled(close_gaps(expr), label.in_form(:closed)) } else { none },
    outer_closed: if has_outer_gap(expr) {
      labeled(close_outer_gap(expr), label.in_form(:outer_closed))
    } else {
      none
    },
    expr,
  }))
}

fn needs_label(expr: Expr) -> Bool {
  match expr {
    // Any other large value is recognized by share.stet.
    :known(value) => value is :list(_, none) | :record(_, none) and not is_small(expr)
    :failure(_) | :labeled(_) => false
    else => not is_copyable(expr)
  }
}

// The claims above are written in terms of these definitions.

// Whether the first can take the place of the second: it means the same, has no new name or
// failure, and leaves no more to work out.
pub spec fn stands_in(new: Expr, original: Expr) -> Bool {
  (every later: World { identical(meaning(new, later), meaning(original, later)) })
    and adds_nothing(new, original)
    and (not is_finished(original) or is_finished(new))
}

spec fn closes(closed: Expr, original: Expr) -> Bool {
  adds_nothing(closed, original)
    and closed is not :known(_)
    and (not is_gap(original) or closed is :failure(_))
    and (not is_finished(original) or (is_finished(closed) and not is_gap(closed)))
}

spec fn adds_nothing(new: Expr, original: Expr) -> Bool {
  hides_nothing(new, [original]) and every name: Text {
    if mentions(new, name) { mentions(original, name) }
  }
}
