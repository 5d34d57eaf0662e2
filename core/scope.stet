// What each name stands for at one place in a template.

part proofs/scope

import ./meaning { World, datum_of, field, field_meanings, given, known_fields, meaning }
import ./mistakes { holds }
import ./names {
  add_names, block_uses, body_uses, is_variable, mentions, node_uses, term_uses, unused_name,
}
import ./output { Pass, agree, during, finds_variable, same_meaning }
import ./progress { is_finished }
import ./tree { Expr, Failure, Loop, Node, Sum, Variables }
import ./value { Value }

// A variable's expression is written in the remainder's names, so it's never simplified again.
pub type Scope { values: Frozen<Map<Text, Value>>, variables: Map<Text, Expr> = Map() }

pub fn Scope.new(take values: Map<Text, Value>) -> Scope {
  claim every later: World { identical(result.world(later), given(values, later)) }

  claim every name: Text { result.knows(name) == values.has(name) }
  claim every name: Text {
    if result.can_give(name) { not values.has(name) }
  }

  claim every failure: Failure { result.can_add(failure) == (failure is :found(_)) }

  Scope { values: Frozen.of(values) }
}

// A loop's variable hides a value with the same name. An unknown name stands for itself.
pub fn Scope.resolve(self, name: Str) -> Expr {
  claim identical(result, @stands_for(name))
  claim if not @variables.has(name) and not @values.has(name) {
    result is :name(same) and same == name
  }

  claim every later: World {
    identical(meaning(result, later), field(@world(later).fields, name))
  }

  if @variables.get(name) is some(expr) { return expr }
  if @values.get(name) is some(value) { return :known(value) }
  :name(name)
}

fn Scope.set_variable(edit self, variable: Str, take expr: Expr) {
  claim every name: Text {
    identical(@stands_for(name), if name == variable { expr } else { (old self).stands_for(name) })
  }

  @variables.set(variable, expr)
}

// Enters one pass of a loop that's being unrolled.
pub fn Scope.enter_pass(edit self, variables: Variables, key: Value, item: Expr) {
  claim @extends(old self, variables) and @is_in_pass(variables, key, item)

  @set_variable(variables.item, item)
  if variables.key is some(variable) { @set_variable(variable, :known(key)) }
}

// Enters a body that stays in the remainder, and returns what its variables are called there.
// `outer` is the other names that it uses. Unrolling an outer loop can put any name in the place of
// those, so a variable is renamed if it would hide one.
pub fn Scope.enter_kept_body(edit self, variables: Variables, outer: Set<Text>) -> Variables {
  claim @is_renaming(old self, variables, result, outer)

  var taken = @names_behind(outer)
  item = @keep_variable(variables.item, taken)
  taken.add(item)
  key = variables.key else return Variables { key: none, item }
  Variables { key: @keep_variable(key, taken), item }
}

// Returns the remainder's names that these names of the template bring with them.
fn Scope.names_behind(self, outer: Set<Text>) -> Set<Text> {
  claim every name: Text {
    if @is_hidden_by(name, outer) { result.has(name) }
  }

  var names = Set<Text>()
  for name in outer {
    invariant every done: Text {
      if outer.has(done) and not _rest.has(done) {
        every used: Text {
          if mentions(@stands_for(done), used) { names.has(used) }
        }
      }
    }

    add_names(edit names, @resolve(name))
  }

  names
}

fn Scope.keep_variable(edit self, variable: Str, taken: Set<Text>) -> Text {
  name = unused_name(variable, taken)
  @set_variable(variable, :name(name))
  name
}

// The claims above are written in terms of these definitions.

pub spec fn Scope.stands_for(self, name: Text) -> Expr {
  if @variables.get(name) is some(expr) { return expr }
  if @values.get(name) is some(value) { return :known(value) }
  :name(name)
}

// What the template's names stand for here, if the remainder's names turn out as they are in
// `later`.
pub spec fn Scope.world(self, later: World) -> World {
  opaque
  World {
    fields: field_meanings(@variables, @variables.size, later)
      + (known_fields(@values, @values.size) + later.fields),
  }
}

// Whether the name has a value, or is a variable whose item has been worked out.
pub spec fn Scope.knows(self, name: Text) -> Bool { is_finished(@stands_for(name)) }

// These say that every name that their argument uses is known.
pub spec fn Scope.settles(self, expr: Expr) -> Bool {
  every name: Text {
    if mentions(expr, name) { @knows(name) }
  }
}

pub spec fn Scope.settles_block(self, block: [Node]) -> Bool {
  every name: Text {
    if block_uses(block, name) { @knows(name) }
  }
}

pub spec fn Scope.settles_node(self, node: Node) -> Bool {
  every name: Text {
    if node_uses(node, name) { @knows(name) }
  }
}

pub spec fn Scope.settles_body(self, for_each: Loop) -> Bool {
  every name: Text {
    if body_uses(for_each, name) { @knows(name) }
  }
}

pub spec fn Scope.settles_term(self, sum: Sum) -> Bool {
  every name: Text {
    if term_uses(sum, name) { @knows(name) }
  }
}

// Whether this name can come into the remainder from here. One that has a value can't.
pub spec fn Scope.can_give(self, name: Text) -> Bool {
  any written: Text { mentions(@stands_for(written), name) }
}

pub spec fn Scope.can_give_all(self, expr: Expr) -> Bool {
  every name: Text {
    if mentions(expr, name) { @can_give(name) }
  }
}

// Whether this failure can come into a tag from here: it counts as found, or a variable holds it.
pub spec fn Scope.can_add(self, failure: Failure) -> Bool {
  failure is :found(_) or any name: Text { holds(@stands_for(name), failure) }
}

// Whether each failure in the simplified expression was in the original, or can come from here.
pub spec fn Scope.hides_nothing(self, simplified: Expr, original: Expr) -> Bool {
  every failure: Failure {
    if holds(simplified, failure) { holds(original, failure) or @can_add(failure) }
  }
}

// Whether the two scopes differ only in these variables.
pub spec fn Scope.extends(self, outer: Scope, variables: Variables) -> Bool {
  every name: Text {
    is_variable(variables, name) or identical(@stands_for(name), outer.stands_for(name))
  }
}

pub spec fn Scope.is_in_pass(self, variables: Variables, key: Value, item: Expr) -> Bool {
  (variables.key == variables.item or identical(@stands_for(variables.item), item))
    and if variables.key is some(variable) { identical(@stands_for(variable), :known(key)) }
}

// Whether a variable with this name would hide one that comes into a body with the names it uses.
spec fn Scope.is_hidden_by(self, variable: Text, used: Set<Text>) -> Bool {
  any name: Text { used.has(name) and mentions(@stands_for(name), variable) }
}

// Whether this is the scope inside a body whose variables are safely renamed. `used` is the other
// names that the body uses.
pub spec fn Scope.is_renaming(
  self,
  outer: Scope,
  written: Variables,
  renamed: Variables,
  used: Set<Text>,
) -> Bool {
  @extends(outer, written)
    and not outer.is_hidden_by(renamed.item, used)
    and (written.key == written.item or identical(@stands_for(written.item), :name(renamed.item)))
    and match (written.key, renamed.key) {
      (some(key), some(new_key)) => new_key != renamed.item
        and not outer.is_hidden_by(new_key, used)
        and identical(@stands_for(key), :name(new_key))
      (none, none) => true
      else => false
    }
}
