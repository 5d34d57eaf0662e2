// Goes through a tree in search of what's repeated. The caller looks at each expression, and says
// where to go next.

import ../depth { max_nesting }
import ../names { add_variables }
import ../tree { Expr, Node, Variables }
import ./labels { opened_parts }

internal type Step =
  // The expression is a use of what's being looked for. Its parts are skipped.
  | found
  | skip
  | enter
  // Like `enter`, but the terms of an unrolled sum are visited without the list that holds them.
  | enter_terms

// The variables of the loops and sums that have been gone through, which a new one mustn't clash
// with.
internal type Survey {
  pub readonly variables: Set<Text>,
  pub readonly variables_around_uses: Set<Text>,
  pub readonly use_count: Int,
}

internal fn Survey.new() -> Survey {
  Survey { variables: Set(), variables_around_uses: Set(), use_count: 0 }
}

// `look_at` is also told whether the expression is in a loop or a sum that may have many passes.
// This fails if the blocks inside this one, labeled passes included, nest more than `levels` deep.
internal fn Survey.add_block(
  edit self,
  block: [Node],
  levels: Int,
  look_at: fn(Expr, Bool) -> Step,
  is_in_loop: Bool = false,
) fails TooDeep {
  if levels < 0 { fail TooDeep {} }
  for node in block {
    match node {
      :text(_) => {}
      :blank(blank) => @add_expr(blank.expr, look_at, is_in_loop)
      :choice(choice) => {
        for branch in choice.branches {
          @add_expr(branch.condition.expr, look_at, is_in_loop)
          @add_block(branch.body, levels - 1, look_at, is_in_loop)
        }

        @add_block(choice.otherwise, levels - 1, look_at, is_in_loop)
      }
      :for_each(for_each) => {
        @add_expr(for_each.source.expr, look_at, is_in_loop)
        before = @use_count
        @add_block(
          for_each.body,
          levels - 1,
          look_at,
          is_in_loop or may_repeat(for_each.source.expr),
        )
        @leave_body(for_each.variables, before)
      }
      :labeled_pass(pass) => @add_block(pass.body, levels - 1, look_at, is_in_loop)
    }
  }
}

// This counts its own `levels`. With a `max_depth` around `look_at`, no claim could call `print`.
internal fn Survey.add_expr(
  edit self,
  expr: Expr,
  look_at: fn(Expr, Bool) -> Step,
  is_in_loop: Bool = false,
  levels: Int = max_nesting,
) fails TooDeep {
  if levels <= 0 { fail TooDeep {} }
  step = look_at(expr, is_in_loop)
  if step == :found { @use_count += 1 }
  if step is :found | :skip { return }

  if expr.bare() is :sum(sum) {
    before = @use_count

    // allow(may-not-terminate): `levels` counts down to 0.
    @add_expr(sum.term, look_at, is_in_loop or may_repeat(sum.source), levels - 1)
    @leave_body(sum.variables, before)
    if step == :enter_terms and sum.source is :list(terms) {
      for term in terms { @add_expr(term, look_at, is_in_loop, levels - 1) }
    } else {
      @add_expr(sum.source, look_at, is_in_loop, levels - 1)
    }
  } else {
    for part in opened_parts(expr) { @add_expr(part, look_at, is_in_loop, levels - 1) }
  }
}

// `before` is the count of uses at the start of the loop's body or the sum's term.
fn Survey.leave_body(edit self, variables: Variables, before: Int) {
  add_variables(edit @variables, variables)
  if @use_count > before { add_variables(edit @variables_around_uses, variables) }
}

fn may_repeat(source: Expr) -> Bool { source is not :list([_]) }
