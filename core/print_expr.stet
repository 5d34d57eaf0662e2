// Writes an expression so that it reads back as the same tree.

import json
import ./operators { Level }
import ./tree { Expr, Variables }
import ./value { Value }
import ./words { is_word }

fn level_of(expr: Expr) -> Level {
  match expr {
    :junction(:either, _, _) => :either
    :junction(:both, _, _) => :both
    :negation(_) => :negation
    :operation(operator, _, _) => operator.level
    :filtered(_, _, _) => :filter
    :labeled(labeled) => level_of(labeled.expr)
    :known(_) | :name(_) | :failure(_) | :list(_) | :record(_) | :lookup(_, _) | :sum(_) => :lookup
  }
}

pub fn add_expr(edit out: Text, expr: Expr) {
  match expr {
    :known(value) => add_value(edit out, value)
    :name(name) => out.add(name)
    :failure(failure) => out.add("fail({json.quote(failure.message())})")
    // allow(may-not-terminate): each call is on a part of an expression that `print` has measured.
    :list(items) => add_list(edit out, items, (edit to, item) => add_expr(edit to, item))
    :record(fields) => add_record(edit out, fields, (edit to, field) => add_expr(edit to, field))
    :lookup(whole, key) => {
      add_operand(edit out, whole, :lookup)
      add_key(edit out, key)
    }
    :negation(operand) => {
      out.add("not ")
      add_operand(edit out, operand, :negation)
    }
    :junction(:either, left, right) => add_infix(edit out, left, :either, "or", right, :both)
    :junction(:both, left, right) => add_infix(edit out, left, :both, "and", right, :negation)
    :operation(operator, left, right) => match operator.level {
      :comparison => add_infix(edit out, left, :addition, operator.sign, right, :addition)
      :addition => add_infix(edit out, left, :addition, operator.sign, right, :product)
      else => add_infix(edit out, left, :product, operator.sign, right, :filter)
    }
    :filtered(filter, operand, arguments) => {
      add_operand(edit out, operand, :filter)
      out.add(" | {filter.name}")
      for at, argument in arguments {
        out.add(if at == 0 { "(" } else { ", " })
        add_expr(edit out, argument)
      }

      if not arguments.is_empty() { out.add(")") }
    }
    :sum(sum) => {
      out.add("sum(")
      add_expr(edit out, sum.term)
      out.add(" {for_clause(sum.variables)} ")
      add_expr(edit out, sum.source)
      out.add(")")
    }
    :labeled(labeled) => add_expr(edit out, labeled.expr)
  }
}

pub fn for_clause(variables: Variables) -> Text {
  if variables.key is some(key) {
    "for {key}, {variables.item} in"
  } else {
    "for {variables.item} in"
  }
}

fn add_infix(
  edit out: Text,
  left: Expr,
  left_level: Level,
  sign: Str,
  right: Expr,
  right_level: Level,
) {
  add_operand(edit out, left, left_level)
  out.add(" {sign} ")
  add_operand(edit out, right, right_level)
}

// Adds parentheses if the operand is looser than its place allows.
fn add_operand(edit out: Text, operand: Expr, loosest: Level) {
  if Int(level_of(operand)) >= Int(loosest) { return add_expr(edit out, operand) }
  out.add("(")
  add_expr(edit out, operand)
  out.add(")")
}

fn add_key(edit out: Text, key: Expr) {
  if key is :known(:text(name)) and is_word(name) { return out.add(".{name.value}") }
  out.add("[")
  add_expr(edit out, key)
  out.add("]")
}

fn add_value(edit out: Text, value: Value) {
  // Text goes into a tag as one quoted string, which `eat_string` is proved to read back.
  claim if value is :text(text) { out.bytes == (old out).bytes + json.quoted(text.value) }

  match value {
    :null => out.add("null")
    :bool(flag) => out.add("{flag}")
    :number(number) => out.add(number.source)
    :text(text) => json.quote_into(edit out, text)
    :list(items, _) => add_list(edit out, items, (edit to, item) => add_value(edit to, item))
    :record(fields, _) =>
      add_record(edit out, fields, (edit to, field) => add_value(edit to, field))
  }
}

fn add_list<T>(edit out: Text, items: [T], add_item: fn(edit Text, T)) {
  out.add("[")
  for at, item in items {
    if at > 0 { out.add(", ") }
    add_item(edit out, item)
  }

  out.add("]")
}

fn add_record<T: Owned>(edit out: Text, fields: Map<Text, T>, add_field: fn(edit Text, T)) {
  var separator = ""
  out.add(`{`)
  for name, field in fields {
    out.add("{separator}{json.quote(name)}: ")
    add_field(edit out, field)
    separator = ", "
  }

  out.add(`}`)
}
