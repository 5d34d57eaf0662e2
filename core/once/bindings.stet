// Writes each labeled expression once. One that's used again and again gets a loop or a sum of one
// pass, where the pass that labeled it was:
//
//     {% for total in [sum(…)] %}… {{ total }} … {{ total }} …{% endfor %}
//
// That's no further out than in the template, so it's only worked out where it would be at once.

import ../depth { max_nesting }
import ../names { add_names, free_names, unused_name }
import ../progress { is_plain }
import ../tree { Branch, Choice, Expr, Located, Loop, Node, Sum, Variables, add_text }
import ../walks { map_parts }
import ./labels { Label, label_of, opened }
import ./rewrite { OnePass, replace_in_block, replaced }
import ./survey { Step, Survey }

// Which labeled expressions are bound to a variable. The others are written where they're used.
// That's easier to read, but it nests deeper.
pub type Binding = repeated | used

// Whether any pass of a loop or a sum has labeled something.
internal fn has_labels(block: [Node]) -> Bool {
  claim if is_plain(block) { not result }

  block.any(node => match node {
    :text(_) => false
    :blank(blank) => has_label(blank.expr)
    :choice(choice) => has_labels(choice.otherwise)
      or choice.branches.any(each => has_label(each.condition.expr) or has_labels(each.body))
    :for_each(for_each) => has_label(for_each.source.expr) or has_labels(for_each.body)
    :labeled_pass(_) => true
  })
}

// Every remainder is searched, so this doesn't make a list of each expression's parts.
fn has_label(expr: Expr) -> Bool {
  match expr {
    :known(_) | :name(_) | :failure(_) => false
    :list(items) => items.any(item => has_label(item))
    :record(fields) => fields.any((_, field) => has_label(field))
    :negation(operand) => has_label(operand)
    :filtered(_, operand, arguments) => has_label(operand) or arguments.any(each => has_label(each))
    :lookup(left, right) | :junction(_, left, right) | :operation(_, left, right) =>
      has_label(left) or has_label(right)
    :sum(sum) => sum.label_owner is not none or has_label(sum.term) or has_label(sum.source)
    :labeled(_) => true
  }
}

// Returns a block that gives the same text, and has no labels. Inner ones are bound first.
internal fn Binding.of_block(self, block: [Node]) -> List<Node> fails TooDeep {
  var out = List<Node>()
  for node in block {
    match node {
      :text(text) => add_text(edit out, text)
      :blank(blank) => out.push(:blank(@of_located(blank)))
      :choice(choice) => {
        branches = choice.branches.map(
          // allow(may-not-terminate): each call is on an inner block.
          each => Branch { condition: @of_located(each.condition), body: @of_block(each.body) }
        )
        out.push(:choice(Choice { branches, otherwise: @of_block(choice.otherwise) }))
      }
      :for_each(for_each) => out.push(:for_each(Loop {
        variables: for_each.variables,
        source: @of_located(for_each.source),
        body: @of_block(for_each.body),
      }))
      :labeled_pass(pass) => {
        bound = @bind(pass.owner, Block { nodes: @of_block(pass.body) })
        for inner in take in_loops(bound) {
          if inner is :text(text) { add_text(edit out, text) } else { out.push(inner) }
        }
      }
    }
  }

  out
}

fn Binding.of_located(self, located: Located) -> Located fails TooDeep {
  Located { expr: @of_expr(located.expr), offset: located.offset }
}

// What an outer pass has labeled is left for that pass to bind.
fn Binding.of_expr(self, expr: Expr) -> Expr fails TooDeep {
  if expr is :labeled(_) { return expr }
  if expr is :sum(sum) and sum.label_owner is some(owner) and sum.source is :list(terms) {
    // allow(may-not-terminate): each call is on a part of the expression, or on what it labels.
    bound = terms.map(term => @bind(owner, @of_expr(term)))

    // A sum of one pass can take the place of a sum of one term.
    if bound is [only] and not only.passes.is_empty() { return in_sums(only) }
    source = Expr.list(Frozen.of(bound.map(term => in_sums(term))))
    return :sum(Frozen.of(Sum { term: sum.term, variables: sum.variables, source }))
  }

  // allow(may-not-terminate): each call is on a part of the expression.
  map_parts(expr, part => @of_expr(part))
}

// Binds what one pass labeled. A list or a record goes before its parts, since it uses them too.
fn Binding.bind<B: Body>(self, owner: Variables, take body: B) -> Bound<B> fails TooDeep {
  var bound = Bound { body }, uses = bound.uses_of(owner)
  wanted = if self == :used { Set.of(uses.labeled.keys()) } else { Set<Label>() }
  while not uses.labeled.is_empty() {
    group = uses.next_group()
    held = group.filter(label => uses.repeated.has(label) or wanted.has(label))
    exprs = Map.of(group, label => (label, @of_expr(uses.labeled[label])))
    if held.is_empty() {
      bound.replace(exprs)
    } else {
      bound.add_pass(unused_name(owner.item, bound.free_names().union(uses.variables)), held, exprs)
    }

    uses = bound.uses_of(owner)
  }

  bound
}

// A loop's body or a sum's term, and what's to go around it, from the inside out.
type Bound<B: Body> { body: B, passes: List<OnePass> = [] }

fn in_loops(take bound: Bound<Block>) -> List<Node> {
  var block = take bound.body.nodes
  for pass in bound.passes { block = pass.loop_around(block) }
  block
}

fn in_sums(bound: Bound<Expr>) -> Expr {
  var term = bound.body
  for pass in bound.passes { term = pass.sum_around(term) }
  term
}

// The new variable holds the expressions with the `held` labels. The others are written in place.
fn Bound.add_pass(edit self, variable: Str, held: [Label], take written: Map<Label, Expr>) {
  var exprs = written
  is_whole_item = held is [only] and only.path.is_empty()
  items = held.map(label => exprs[label])
  pass = if is_whole_item { OnePass(variable, items[0]) } else { OnePass.of_list(variable, items) }
  for at, label in held {
    exprs[label] = if is_whole_item { pass.item() } else { pass.item_at(at) }
  }

  @replace(exprs)
  @passes.push(pass)
}

fn Bound.replace(edit self, exprs: Map<Label, Expr>) {
  @body.replace_labeled(exprs)
  for edit pass in @passes { pass.source.replace_labeled(exprs) }
}

fn Bound.free_names(self) -> Set<Text> {
  var names = @body.free_names()
  for pass in @passes {
    _ = names.swap_remove(pass.variables.item)
    add_names(edit names, pass.source)
  }

  names
}

fn Bound.uses_of(self, owner: Variables) -> Uses fails TooDeep {
  var uses = Uses { site: owner.offset }, survey = Survey()
  @body.add_uses(edit uses, edit survey)
  for pass in @passes {
    if survey.use_count > 0 { uses.variables.add(pass.variables.item) }
    pass.source.add_uses(edit uses, edit survey)
  }

  uses.variables.add_all(survey.variables_around_uses)
  uses
}

// What's left of one pass: a block if it was a loop's, and an expression if it was a sum's.
trait Body: Owned {
  add_uses(self, edit uses: Uses, edit survey: Survey) fails TooDeep
  replace_labeled(edit self, exprs: Map<Label, Expr>)
  free_names(self) -> Set<Text>
}

data Block { nodes: List<Node> }

Block is Body {
  fn add_uses(self, edit uses: Uses, edit survey: Survey) fails TooDeep {
    survey.add_block(@nodes, max_nesting, (expr, is_in_loop) => uses.look_at(expr, is_in_loop))
  }

  fn replace_labeled(edit self, exprs: Map<Label, Expr>) {
    replace_in_block(edit @nodes, expr => replacement(expr, exprs))
  }

  fn free_names(self) -> Set<Text> { free_names(@nodes) }
}

Expr is Body {
  fn add_uses(self, edit uses: Uses, edit survey: Survey) fails TooDeep {
    survey.add_expr(self, (expr, is_in_loop) => uses.look_at(expr, is_in_loop))
  }

  fn replace_labeled(edit self, exprs: Map<Label, Expr>) {
    self = replaced(self, expr => replacement(expr, exprs))
  }

  fn free_names(self) -> Set<Text> {
    var names = Set<Text>()
    add_names(edit names, self)
    names
  }
}

// Any other labeled expression takes its own place, so that it keeps its label for later.
fn replacement(expr: Expr, exprs: Map<Label, Expr>) -> Expr? {
  exprs.get(try label_of(expr)) else expr
}

// How a block uses what one pass labeled. This doesn't look inside labeled expressions.
type Uses {
  site: Size,
  labeled: Map<Label, Expr> = Map(),
  // Those that are used twice, or in a loop or a sum that may have many passes.
  repeated: Set<Label> = Set(),
  // The variables of the loops and sums that have a use inside them.
  variables: Set<Text> = Set(),
}

// Returns the outermost lists and records, or all the rest if there are none, in the item's order.
// Nothing in one group uses another.
fn Uses.next_group(self) -> List<Label> {
  tables = @labeled.keys().filter(label => @labeled[label] is :list(_) | :record(_))
  group = if tables.map(label => label.path.size).min() is some(depth) {
    tables.filter(label => label.path.size == depth)
  } else {
    @labeled.keys()
  }

  group.sorted_by(label => (label.path[..], Int(label.form)))
}

fn Uses.look_at(edit self, expr: Expr, is_in_loop: Bool) -> Step {
  label = label_of(expr) else return :enter
  if label.site != @site { return :skip }
  if is_in_loop or @labeled.has(label) { @repeated.add(label) }
  _ = @labeled.get_or_insert_by(label, () => opened(expr))
  :found
}
