// Writes each labeled expression once. One that's used again and again gets a loop or a sum of one
// pass, where the pass that labeled it was:
//
//     {% for total in [sum(…)] %}… {{ total }} … {{ total }} …{% endfor %}
//
// That's no further out than in the template, so it's only worked out where it would be at once.

import ../depth { max_nesting }
import ../names { free_names, unused_name }
import ../progress { is_plain }
import ../tree { Branch, Choice, Expr, Located, Loop, Node, Sum, Variables, add_text }
import ../walks { map_parts }
import ./labels { Label, label_of, opened }
import ./rewrite { OnePass, replace_in_block }
import ./survey { Step, Survey }

// Which labeled expressions are bound to a variable. The others are written where they're used.
// That's easier to read, but it nests deeper.
pub type Binding = repeated | used

// Whether any pass of a loop or a sum has labeled something.
pub fn has_labels(block: [Node]) -> Bool {
  claim if is_plain(block) { not result }

  block.any(node => match node {
    :text(_) => false
    :blank(blank) => has_label(blank.expr)
    :choice(choice) => has_labels(choice.otherwise)
      or choice.branches.any(each => has_label(each.condition.expr) or has_labels(each.body))
    :for_each(for_each) => has_label(for_each.source.expr) or has_labels(for_each.body)
    :labeled_pass(_) => true
  })
}

// Every remainder is searched, so this doesn't make a list of each expression's parts.
fn has_label(expr: Expr) -> Bool {
  match expr {
    :known(_) | :name(_) | :failure(_) => false
    :list(items) => items.any(item => has_label(item))
    :record(fields) => fields.any((_, field) => has_label(field))
    :negation(operand) => has_label(operand)
    :filtered(_, operand, arguments) => has_label(operand) or arguments.any(each => has_label(each))
    :lookup(left, right) | :junction(_, left, right) | :operation(_, left, right) =>
      has_label(left) or has_label(right)
    :sum(sum) => sum.label_owner is not none or has_label(sum.term) or has_label(sum.source)
    :labeled(_) => true
  }
}

// Returns a block that gives the same text, and has no labels. Inner ones are bound first.
pub fn Binding.of_block(self, block: [Node]) -> List<Node> fails TooDeep {
  var out = List<Node>()
  for node in block {
    match node {
      :text(text) => add_text(edit out, text)
      :blank(blank) => out.push(:blank(@of_located(blank)))
      :choice(choice) => {
        branches = choice.branches.map(
          // allow(may-not-terminate): each call is on an inner block.
          each => Branch { condition: @of_located(each.condition), body: @of_block(each.body) }
        )
        out.push(:choice(Choice { branches, otherwise: @of_block(choice.otherwise) }))
      }
      :for_each(for_each) => out.push(:for_each(Loop {
        variables: for_each.variables,
        source: @of_located(for_each.source),
        body: @of_block(for_each.body),
      }))
      :labeled_pass(pass) => for bound in take @bind(pass.owner, @of_block(pass.body)) {
        if bound is :text(text) { add_text(edit out, text) } else { out.push(bound) }
      }
    }
  }

  out
}

fn Binding.of_located(self, located: Located) -> Located fails TooDeep {
  Located { expr: @of_expr(located.expr), offset: located.offset }
}

// What an outer pass has labeled is left for that pass to bind.
fn Binding.of_expr(self, expr: Expr) -> Expr fails TooDeep {
  if expr is :labeled(_) { return expr }
  if expr is :sum(sum) and sum.label_owner is some(variables) and sum.source is :list(terms) {
    // allow(may-not-terminate): each call is on a part of the expression, or on what it labels.
    passes =
      terms.map(term => @bind(variables, [:blank(Located { expr: @of_expr(term), offset: 0 })]))
    if passes is [[:for_each(_)]] { return as_term(passes[0]) }
    source = Expr.list(Frozen.of(passes.map(pass => as_term(pass))))
    return :sum(Frozen.of(Sum { term: sum.term, variables: sum.variables, source }))
  }

  // allow(may-not-terminate): each call is on a part of the expression.
  map_parts(expr, part => @of_expr(part))
}

// A term is bound as if it were a blank. This turns the loops around that into sums.
fn as_term(block: [Node]) -> Expr {
  match block {
    [:blank(blank)] => blank.expr
    [:for_each(for_each)] => :sum(Frozen.of(Sum {
      term: as_term(for_each.body),
      variables: for_each.variables,
      source: for_each.source.expr,
    }))
    else => panic("binding only puts loops around a blank")
  }
}

// Binds what one pass labeled. A list or a record goes before its parts, since it uses them too.
fn Binding.bind(self, variables: Variables, take pass: List<Node>) -> List<Node> fails TooDeep {
  var body = pass, uses = Uses.in_block(body, variables)
  wanted = if self == :used { Set.of(uses.labeled.keys()) } else { Set<Label>() }
  while not uses.labeled.is_empty() {
    group = uses.next_group()
    bound = group.filter(label => uses.repeated.has(label) or wanted.has(label))
    written = Map.of(group, label => (label, @of_expr(uses.labeled[label])))
    if bound.is_empty() {
      body = with_exprs(body, written)
    } else {
      var taken = free_names(body)
      taken.add_all(uses.variables)
      body = one_pass(unused_name(variables.item, taken), bound, written, body)
    }

    uses = Uses.in_block(body, variables)
  }

  body
}

// Returns a loop around the body, whose variable holds the expressions with the `bound` labels.
fn one_pass(
  variable: Str,
  bound: [Label],
  take written: Map<Label, Expr>,
  body: [Node],
) -> List<Node> {
  var exprs = written
  is_whole_item = bound is [only] and only.path.is_empty()
  items = bound.map(label => exprs[label])
  pass = if is_whole_item { OnePass(variable, items[0]) } else { OnePass.of_list(variable, items) }
  for at, label in bound {
    exprs[label] = if is_whole_item { pass.item() } else { pass.item_at(at) }
  }

  pass.loop_around(with_exprs(body, exprs))
}

fn with_exprs(take block: List<Node>, exprs: Map<Label, Expr>) -> List<Node> {
  var changed = block
  replace_in_block(edit changed, expr => exprs.get(try label_of(expr)) else expr)
  changed
}

// How a block uses what one pass labeled. This doesn't look inside labeled expressions.
type Uses {
  site: Size,
  labeled: Map<Label, Expr> = Map(),
  // Those that are used twice, or in a loop or a sum that may have many passes.
  repeated: Set<Label> = Set(),
  // The variables of the loops and sums that have a use inside them.
  variables: Set<Text> = Set(),
}

fn Uses.in_block(block: [Node], variables: Variables) -> Uses fails TooDeep {
  var uses = Uses { site: variables.offset }, survey = Survey()
  survey.add_block(block, max_nesting, (expr, is_in_loop) => uses.look_at(expr, is_in_loop))
  uses.variables = survey.variables_around_uses
  uses
}

// Returns the outermost lists and records, or all the rest if there are none, in the item's order.
// Nothing in one group uses another.
fn Uses.next_group(self) -> List<Label> {
  tables = @labeled.keys().filter(label => @labeled[label] is :list(_) | :record(_))
  group = if tables.map(label => label.path.size).min() is some(depth) {
    tables.filter(label => label.path.size == depth)
  } else {
    @labeled.keys()
  }

  group.sorted_by(label => (label.path[..], Int(label.form)))
}

fn Uses.look_at(edit self, expr: Expr, is_in_loop: Bool) -> Step {
  label = label_of(expr) else return :enter
  if label.site != @site { return :skip }
  if is_in_loop or @labeled.has(label) { @repeated.add(label) }
  _ = @labeled.get_or_insert_by(label, () => opened(expr))
  :found
}
