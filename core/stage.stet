// Runs one stage: fills what's known into a tree, and returns the tree that remains.
//
// Each step claims the four things that `run` does: it adds the right text, it leaves only
// text if it has all its values, it adds no name that has a value, and it marks each new failure as
// found.

part proofs/stage

import ./failures { first_failure }
import ./gaps { close_gaps, close_loop_gaps, close_outer_gap }
import ./logic { as_condition }
import ./meaning { World, given, meaning }
import ./mistakes { block_holds, branch_holds, holds, node_holds }
import ./names { block_uses, body_uses, branch_uses, has_all, node_uses, outer_names }
import ./once/labels { with_labeled_items }
import ./output {
  Attempt, Pass, attempt, chooses_in_order, chosen, during, followed, loop_output, node_output,
  one_more_node, output, passes_of, same_output, shown, spoils_loop,
}
import ./passes { entries_of, passes_in }
import ./progress { is_finished, is_plain }
import ./scope { Scope, renaming_is_harmless, unrolling_is_harmless }
import ./simplify { simplify }
import ./tree {
  Branch, Choice, Expr, Failure, LabeledPass, Located, Loop, Node, Variables, add_text,
}
import ./value { Value }

// The template can't be filled, whatever the unknown names turn out to be.
pub data Fault { offset: Size, failure: Failure }

pub fn run(template: [Node], take values: Map<Text, Value>) -> List<Node> fails Fault {
  // However the other names turn out, what remains gives the text that the template would have
  // given with all the values at once. A stage only fails if that would have failed too.
  claim every later: World {
    output(template, given(values, later)) == if succeeds { output(result, later) } else { none }
  }

  // Once every name has a value, only the final text remains.
  claim if succeeds and has_all(values, template) { is_plain(result) }

  // No name that was given is left in what remains.
  claim if succeeds {
    every name: Text {
      if block_uses(result, name) { not values.has(name) }
    }
  }

  // A failure that wasn't in the template always counts as found.
  claim if succeeds {
    every failure: Failure {
      if block_holds(result, failure) { failure is :found(_) or block_holds(template, failure) }
    }
  }

  var out = List<Node>()
  fill_block(edit out, template, Scope.new(values))
  out
}

fn fill_block(edit out: List<Node>, block: [Node], scope: Scope) fails Fault {
  claim every later: World {
    is_added(succeeds, old out, out, output(block, scope.world(later)), later)
  }

  claim if is_plain(old out) and scope.settles_block(block) { is_plain(out) }
  claim uses_no_more(out, old out, scope)
  claim every failure: Failure {
    if not scope.can_add(failure) and not block_holds(block, failure) {
      if fails Fault(fault) { fault.failure != failure } else { keeps_out(out, old out, failure) }
    }
  }

  for at, node in block {
    // What's been added so far is the text of the nodes that are done.
    invariant every later: World {
      is_added(true, old out, out, output(block[..at], scope.world(later)), later)
    }

    proof next_node(block, at, scope)
    fill_node(edit out, node, scope)
  }
}

fn fill_node(edit out: List<Node>, node: Node, scope: Scope) fails Fault {
  claim every later: World {
    is_added(succeeds, old out, out, node_output(node, scope.world(later)), later)
  }

  claim if is_plain(old out) and scope.settles_node(node) { is_plain(out) }
  claim uses_no_more(out, old out, scope)
  claim every failure: Failure {
    if not scope.can_add(failure) and not node_holds(node, failure) {
      if fails Fault(fault) { fault.failure != failure } else { keeps_out(out, old out, failure) }
    }
  }

  match node {
    :text(text) => add_text(edit out, text)
    :blank(blank) => fill_blank(edit out, blank, scope)
    // allow(may-not-terminate): each call is on an inner block, and the parser limits their depth.
    :choice(choice) => fill_choice(edit out, choice, scope)
    :for_each(for_each) => fill_loop(edit out, for_each, scope)
    :labeled_pass(pass) => fill_block(edit out, pass.body, scope)
  }
}

fn add_node(edit out: List<Node>, take node: Node) {
  claim every later: World {
    output(out, later) == followed(output(old out, later), node_output(node, later))
  }

  claim every name: Text {
    block_uses(out, name) == (block_uses(old out, name) or node_uses(node, name))
  }

  claim every failure: Failure {
    block_holds(out, failure) == (block_holds(old out, failure) or node_holds(node, failure))
  }

  out.push(node)
}

// Fills a block that an unknown name may yet cause to be skipped. Filling all at once wouldn't fail
// on a block that's skipped, so a fault is left in the block's place, for a later stage to reach.
fn fill_uncertain(block: [Node], scope: Scope) -> List<Node> {
  claim every later: World { output(result, later) == output(block, scope.world(later)) }
  claim uses_no_more(result, [], scope)
  claim every failure: Failure {
    if block_holds(result, failure) { block_holds(block, failure) or scope.can_add(failure) }
  }

  var out = List<Node>()
  fill_block(edit out, block, scope) catch fault { return failing_block(fault) }
  out
}

fn failing_block(fault: Fault) -> List<Node> {
  claim every later: World { output(result, later) is none }
  claim result.size == 1
    and result[0] is :blank(blank)
    and blank.expr is :failure(failure)
    and failure == fault.failure

  [:blank(Located { expr: :failure(fault.failure), offset: fault.offset })]
}

fn fill_blank(edit out: List<Node>, blank: Located, scope: Scope) {
  claim every later: World {
    is_added(succeeds, old out, out, shown(meaning(blank.expr, scope.world(later))), later)
  }

  claim if is_plain(old out) and scope.settles(blank.expr) { is_plain(out) }
  claim uses_no_more(out, old out, scope)
  claim every failure: Failure {
    if not scope.can_add(failure) and not holds(blank.expr, failure) {
      if fails Fault(fault) { fault.failure != failure } else { keeps_out(out, old out, failure) }
    }
  }

  expr = simplify(blank.expr, scope)
  if first_failure(expr) is some(failure) { fail Fault { offset: blank.offset, failure } }
  :known(value) = expr
    else return add_node(edit out, :blank(Located { expr: close_gaps(expr), offset: blank.offset }))

  text = value.shown()
    else fail Fault { offset: blank.offset, failure: :found("a blank can't show {value.kind()}") }
  add_text(edit out, text)
}

fn fill_choice(edit out: List<Node>, choice: Choice, scope: Scope) {
  claim every later: World {
    is_added(succeeds, old out, out, rest_of(choice, 0, scope.world(later)), later)
  }

  claim if is_plain(old out) and scope.settles_node(:choice(choice)) { is_plain(out) }
  claim uses_no_more(out, old out, scope)
  claim every failure: Failure {
    if not scope.can_add(failure) and not node_holds(:choice(choice), failure) {
      if fails Fault(fault) { fault.failure != failure } else { keeps_out(out, old out, failure) }
    }
  }

  var undecided = List<Branch>()
  for at, branch in choice.branches {
    invariant are_from(undecided, scope)
    invariant if scope.settles_node(:choice(choice)) { undecided.size == 0 }
    invariant every later: World {
      chosen(attempts(undecided, later), rest_of(choice, at, scope.world(later)))
        == rest_of(choice, 0, scope.world(later))
    }

    invariant every failure: Failure {
      if any kept in undecided { branch_holds(kept, failure) } {
        scope.can_add(failure) or node_holds(:choice(choice), failure)
      }
    }

    proof next_branch(choice, at, scope)
    expr = as_condition(simplify(branch.condition.expr, scope))
    offset = branch.condition.offset
    if expr is :failure(failure) {
      return end_choice(edit out, undecided, failing_block(Fault { offset, failure }), scope)
    }

    match expr.truth() {
      some(true) => return end_choice(edit out, undecided, branch.body, scope)
      some(false) => {}
      none => {
        body = fill_uncertain(branch.body, scope)
        undecided.push(Branch { condition: Located { expr, offset }, body })
      }
    }
  }

  end_choice(edit out, undecided, choice.otherwise, scope)
}

// `fallback` is the block that's taken if none of the undecided branches is.
fn end_choice(edit out: List<Node>, take undecided: List<Branch>, fallback: [Node], scope: Scope) {
  claim every later: World {
    is_added(
      succeeds,
      old out,
      out,
      chosen(attempts(undecided, later), output(fallback, scope.world(later))),
      later,
    )
  }

  claim if is_plain(old out) and undecided.size == 0 and scope.settles_block(fallback) {
    is_plain(out)
  }

  claim if are_from(undecided, scope) { uses_no_more(out, old out, scope) }
  claim every failure: Failure {
    if not scope.can_add(failure)
        and not block_holds(fallback, failure)
        and not any branch in undecided { branch_holds(branch, failure) } {
      if fails Fault(fault) { fault.failure != failure } else { keeps_out(out, old out, failure) }
    }
  }

  if undecided.is_empty() { return fill_block(edit out, fallback, scope) }
  add_node(edit out, :choice(Choice {
    branches: undecided,
    otherwise: fill_uncertain(fallback, scope),
  }))
}

fn fill_loop(edit out: List<Node>, for_each: Loop, scope: Scope) {
  claim every later: World {
    is_added(succeeds, old out, out, node_output(:for_each(for_each), scope.world(later)), later)
  }

  claim if is_plain(old out) and scope.settles_node(:for_each(for_each)) { is_plain(out) }
  claim uses_no_more(out, old out, scope)
  claim every failure: Failure {
    if not scope.can_add(failure) and not node_holds(:for_each(for_each), failure) {
      if fails Fault(fault) { fault.failure != failure } else { keeps_out(out, old out, failure) }
    }
  }

  source = Located {
    expr: close_outer_gap(simplify(for_each.source.expr, scope)),
    offset: for_each.source.offset,
  }

  known = entries_of(source.expr) catch failure { fail Fault { offset: source.offset, failure } }
  entries = known
    else return add_node(edit out, :for_each(close_loop_gaps(kept_loop(for_each, source, scope))))
  (items, label_owner) = with_labeled_items(entries, for_each.variables)
  unroll(edit out, for_each, items, label_owner, scope)
}

// Returns the loop that stays in the remainder, given its simplified source.
fn kept_loop(for_each: Loop, take source: Located, scope: Scope) -> Loop {
  claim identical(result.source, source)
  claim every later: World {
    if passes_of(meaning(source.expr, later)) is some(passes) {
      loop_output(result, passes, passes.size, later)
        == loop_output(for_each, passes, passes.size, scope.world(later))
    }
  }

  claim every name: Text {
    if body_uses(result, name) { scope.can_give(name) }
  }

  claim every failure: Failure {
    if block_holds(result.body, failure) {
      block_holds(for_each.body, failure) or scope.can_add(failure)
    }
  }

  var inner = copy scope
  used = outer_names(for_each)
  variables = inner.enter_kept_body(for_each.variables, used)
  body = fill_uncertain(for_each.body, inner)  // The list may turn out to be empty.
  kept = Loop { variables, source, body }
  proof keeps_all_passes(kept, for_each, inner, scope, used)
  kept
}

fn unroll(
  edit out: List<Node>,
  for_each: Loop,
  entries: [(Value, Expr)],
  label_owner: Variables?,
  scope: Scope,
) {
  claim every later: World {
    is_added(succeeds, old out, out, unrolled(for_each, entries, entries.size, scope, later), later)
  }

  claim if is_plain(old out)
      and scope.settles_body(for_each)
      and every entry in entries { is_finished(entry.1) } {
    is_plain(out)
  }

  claim if every entry in entries { scope.can_give_all(entry.1) } {
    uses_no_more(out, old out, scope)
  }

  claim every failure: Failure {
    if not scope.can_add(failure)
        and not block_holds(for_each.body, failure)
        and not any entry in entries { holds(entry.1, failure) } {
      if fails Fault(fault) { fault.failure != failure } else { keeps_out(out, old out, failure) }
    }
  }

  var inner = copy scope
  for at, (key, item) in entries {
    // What's been added so far is the text of the passes that are done.
    invariant every later: World {
      is_added(true, old out, out, unrolled(for_each, entries, at, scope, later), later)
    }

    invariant if every entry in entries { scope.can_give_all(entry.1) } {
      uses_no_more(out, old out, scope)
    }

    inner.enter_pass(for_each.variables, key, item)
    proof one_more_pass(for_each, entries, at, inner, scope)
    if label_owner is some(owner) {
      fill_labeled_pass(edit out, for_each.body, owner, inner)
    } else {
      fill_block(edit out, for_each.body, inner)
    }
  }
}

// Keeps a pass together, so that what it labeled can be written once, around it.
fn fill_labeled_pass(edit out: List<Node>, block: [Node], owner: Variables, scope: Scope) {
  claim every later: World {
    is_added(succeeds, old out, out, output(block, scope.world(later)), later)
  }

  claim if is_plain(old out) and scope.settles_block(block) { is_plain(out) }
  claim uses_no_more(out, old out, scope)
  claim every failure: Failure {
    if not scope.can_add(failure) and not block_holds(block, failure) {
      if fails Fault(fault) { fault.failure != failure } else { keeps_out(out, old out, failure) }
    }
  }

  var body = List<Node>()
  fill_block(edit body, block, scope)
  match body {
    [] => {}
    [:text(text)] => add_text(edit out, text)
    else => add_node(edit out, :labeled_pass(LabeledPass { owner, body }))
  }
}
