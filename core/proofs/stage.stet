// The terms and lemmas that a stage's steps are proved with.

part of stage

// Whether a step did its job, which was to add the text `wanted`, or to fail if that's none.
spec fn is_added(
  succeeded: Bool,
  before: [Node],
  after: [Node],
  wanted: List<u8>?,
  later: World,
) -> Bool {
  if succeeded {
    output(after, later) == followed(output(before, later), wanted)
  } else {
    wanted is none
  }
}

// Whether each name that was added came from the scope.
spec fn uses_no_more(after: [Node], before: [Node], scope: Scope) -> Bool {
  every name: Text {
    if block_uses(after, name) { block_uses(before, name) or scope.can_give(name) }
  }
}

// Whether the failure wasn't added.
spec fn keeps_out(after: [Node], before: [Node], failure: Failure) -> Bool {
  if block_holds(after, failure) { block_holds(before, failure) }
}

// Whether each name in the branches came from the scope.
spec fn are_from(branches: [Branch], scope: Scope) -> Bool {
  every branch in branches {
    every name: Text {
      if branch_uses(branch, name) { scope.can_give(name) }
    }
  }
}

spec fn attempts(branches: [Branch], world: World) -> [Attempt] {
  branches.map(branch => attempt(branch, world))
}

// The text of an `if` whose branches before this one were skipped.
spec fn rest_of(choice: Choice, at: Int, world: World) -> List<u8>? {
  require 0 <= at <= choice.branches.size

  chosen(attempts(choice.branches[at..], world), output(choice.otherwise, world))
}

proof fn next_node(block: [Node], at: Int, scope: Scope) {
  require 0 <= at < block.size
  claim every later: World {
    world = scope.world(later)
    text = node_output(block[at], world)
    output(block[..at + 1], world) == followed(output(block[..at], world), text)
      and (text is not none or output(block, world) is none)
  } by {
    one_more_node(block, at, scope.world(later))
  }
}

proof fn next_branch(choice: Choice, at: Int, scope: Scope) {
  require 0 <= at < choice.branches.size
  claim every later: World {
    world = scope.world(later)
    others = rest_of(choice, at + 1, world)
    rest_of(choice, at, world)
      == if attempt(choice.branches[at], world) is :taken(text) { text } else { others }
  } by {
    chooses_in_order(
      [attempt(choice.branches[at], scope.world(later))],
      attempts(choice.branches[at + 1..], scope.world(later)),
      output(choice.otherwise, scope.world(later)),
    )
  }
}

// The text of a loop's first `count` passes over these entries.
spec fn unrolled(
  for_each: Loop,
  entries: [(Value, Expr)],
  count: Int,
  scope: Scope,
  later: World,
) -> List<u8>? {
  loop_output(for_each, passes_in(entries, later), count, scope.world(later))
}

proof fn one_more_pass(
  for_each: Loop,
  entries: [(Value, Expr)],
  at: Int,
  inner: Scope,
  outer: Scope,
) {
  require 0 <= at < entries.size
  require inner.extends(outer, for_each.variables)
    and inner.is_in_pass(for_each.variables, entries[at].0, entries[at].1)
  claim every later: World {
    text = output(for_each.body, inner.world(later))
    unrolled(for_each, entries, at + 1, outer, later)
        == followed(unrolled(for_each, entries, at, outer, later), text)
      and (text is not none or unrolled(for_each, entries, entries.size, outer, later) is none)
  } by {
    unrolling_is_harmless(inner, outer, for_each.variables, entries[at].0, entries[at].1, later)
    same_output(
      for_each.body,
      inner.world(later),
      during(for_each.variables, passes_in(entries, later)[at], outer.world(later)),
    )
    spoils_loop(for_each, passes_in(entries, later), at, entries.size, outer.world(later))
  }
}

proof fn keeps_passes(
  kept: Loop,
  written: Loop,
  inner: Scope,
  outer: Scope,
  used: Set<Text>,
  passes: [Pass],
  count: Int,
  later: World,
) {
  require inner.is_renaming(outer, written.variables, kept.variables, used)
  require every name: Text { used.has(name) == body_uses(written, name) }
  require every world: World {
    output(kept.body, world) == output(written.body, inner.world(world))
  }

  claim loop_output(kept, passes, count, later)
    == loop_output(written, passes, count, outer.world(later))

  if 0 < count <= passes.size {
    pass = passes[count - 1]
    renaming_is_harmless(inner, outer, written.variables, kept.variables, used, pass, later)
    same_output(
      written.body,
      inner.world(during(kept.variables, pass, later)),
      during(written.variables, pass, outer.world(later)),
    )
    keeps_passes(kept, written, inner, outer, used, passes, count - 1, later)
  }
}

proof fn keeps_all_passes(kept: Loop, written: Loop, inner: Scope, outer: Scope, used: Set<Text>) {
  require inner.is_renaming(outer, written.variables, kept.variables, used)
  require every name: Text { used.has(name) == body_uses(written, name) }
  require every world: World {
    output(kept.body, world) == output(written.body, inner.world(world))
  }

  claim every later: World {
    if passes_of(meaning(kept.source.expr, later)) is some(passes) {
      loop_output(kept, passes, passes.size, later)
        == loop_output(written, passes, passes.size, outer.world(later))
    }
  } by {
    if passes_of(meaning(kept.source.expr, later)) is some(passes) {
      keeps_passes(kept, written, inner, outer, used, passes, passes.size, later)
    }
  }
}
