// Takes expressions out of a tree, and puts them in a loop or a sum of one pass around it.

import ../tree { Expr, Located, Loop, Node, Sum, Variables }
import ../value { Value }
import ../walks { map_exprs, map_parts }
import ./labels { opened }

// The `for variable in [item]` of a loop or a sum.
internal data OnePass { variables: Variables, source: Expr }

internal fn OnePass.new(variable: Str, take item: Expr) -> OnePass {
  OnePass { variables: Variables { key: none, item: variable }, source: :list(Frozen.of([item])) }
}

// The variable holds a list of the expressions, which `item_at` picks from.
internal fn OnePass.of_list(variable: Str, take exprs: List<Expr>) -> OnePass {
  OnePass(variable, :list(Frozen.of(exprs)))
}

internal fn OnePass.item(self) -> Expr { :name(@variables.item) }

internal fn OnePass.item_at(self, at: Int) -> Expr {
  :lookup(Frozen.of(@item()), Frozen.of(Expr.known(Value.of_int(at))))
}

internal fn OnePass.loop_around(self, take body: List<Node>) -> List<Node> {
  [:for_each(Loop { variables: @variables, source: Located { expr: @source, offset: 0 }, body })]
}

internal fn OnePass.sum_around(self, take term: Expr) -> Expr {
  :sum(Frozen.of(Sum { term, variables: @variables, source: @source }))
}

internal fn replace_in_block(edit block: List<Node>, replacement: fn(Expr) -> Expr?) {
  map_exprs(edit block, expr => replaced(expr, replacement))
}

// Replaces the outermost expressions that have a replacement. Any label that's gone through on the
// way to them is lost.
internal fn replaced(expr: Expr, replacement: fn(Expr) -> Expr?) -> Expr {
  // allow(may-not-terminate): each call is on a part of the expression.
  replacement(expr) else map_parts(opened(expr), part => replaced(part, replacement))
}
