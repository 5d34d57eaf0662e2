// What each name stands for at one place in a template.

import ./meaning {
  World, datum_of, field, field_meanings, finds_field, finds_known_field, finds_first, known_fields,
  meaning,
}
import ./names { add_names, outer_names, unused_name }
import ./tree { Expr, Loop }
import ./value { Value }

// A variable's expression is written in the remainder's names, so it's never simplified again.
pub type Scope { values: Frozen<Map<Text, Value>>, variables: Map<Text, Expr> = Map() }

pub fn Scope.new(take values: Map<Text, Value>) -> Scope { Scope { values: Frozen.of(values) } }

// What the template's names stand for here, if the remainder's names turn out as they are in
// `later`.
pub spec fn Scope.world(self, later: World) -> World {
  opaque
  World {
    fields: field_meanings(@variables, @variables.size, later)
      + (known_fields(@values, @values.size) + later.fields),
  }
}

// A loop's variable hides a value with the same name. An unknown name stands for itself.
pub fn Scope.resolve(self, name: Str) -> Expr {
  claim if not @variables.has(name) and not @values.has(name) {
    result is :name(same) and same == name
  }

  claim every later: World {
    identical(meaning(result, later), field(@world(later).fields, name))
  } by {
    looks_up(self, later, name)
  }

  if @variables.get(name) is some(expr) { return expr }
  if @values.get(name) is some(value) { return :known(value) }
  :name(name)
}

pub fn Scope.bind(edit self, variable: Str, take expr: Expr) { @variables.set(variable, expr) }

// Enters a loop that stays in the remainder, and returns what its key and item are called there.
// Unrolling an outer loop can put any name into the body, so a variable is renamed if it would hide
// one of those.
pub fn Scope.enter_kept_loop(edit self, for_each: Loop) -> (Text?, Text) {
  var taken = Set<Text>()
  for name in outer_names(for_each) { add_names(edit taken, @resolve(name)) }

  item = @bind_unknown(for_each.item, taken)
  taken.add(item)
  key = for_each.key else return (none, item)
  (@bind_unknown(key, taken), item)
}

fn Scope.bind_unknown(edit self, variable: Str, taken: Set<Text>) -> Text {
  name = unused_name(variable, taken)
  @bind(variable, :name(name))
  name
}

proof fn looks_up(scope: Scope, later: World, name: Text) {
  claim identical(
    field(scope.world(later).fields, name),
    if scope.variables.get(name) is some(expr) {
      meaning(expr, later)
    } else if scope.values.get(name) is some(value) {
      datum_of(value)
    } else {
      field(later.fields, name)
    },
  )

  variables = field_meanings(scope.variables, scope.variables.size, later)
  values = known_fields(scope.values, scope.values.size)
  unfold scope.world(later)
  finds_field(scope.variables, later, name)
  finds_known_field(scope.values, name)
  finds_first(variables, values + later.fields, name)
  finds_first(values, later.fields, name)
}
