// A plain model of the language, which fills a template all at once. It has its own tree, and calls
// nothing of the package's.

import json
import ./paper { Figure }

// :absent is a field or an item that isn't there, and :broken is what any other mistake gives.
// Either can sit in a list or a record without spoiling the rest.
pub type Datum =
  | broken
  | absent
  | null
  | flag(Bool)
  | number(Int)
  // A number that isn't written as an Int is.
  | written(Text)
  | text(Text)
  | list(List<Datum>)
  | record(List<(Text, Datum)>)

pub type Term =
  | constant(Datum)
  | name(Text)
  | list(List<Term>)
  | record(List<(Text, Term)>)
  | index(Term, Term)
  | negated(Term)
  | infix(Term, Text, Term)
  | piped(Term, Text, List<Term>)
  // The term, the key, the item and the source.
  | total(Term, Text?, Text, Term)

pub type Part =
  | text(Text)
  | blank(Term)
  | choice(List<(Term, List<Part>)>, List<Part>)
  | repeat(Text?, Text, Term, List<Part>)

pub type Bindings = Map<Text, Datum>

// Returns the final text, or none if filling fails.
pub fn model_text(parts: [Part], bindings: Bindings) -> Text? {
  var out = ""
  for part in parts { out.add(try part_text(part, bindings)) }
  out
}

fn part_text(part: Part, bindings: Bindings) -> Text? {
  match part {
    :text(text) => text
    :blank(term) => shown(evaluate(term, bindings))
    :choice(branches, otherwise) => {
      for (condition, body) in branches {
        if try truth(evaluate(condition, bindings)) { return model_text(body, bindings) }
      }

      model_text(otherwise, bindings)
    }
    :repeat(key, item, source, body) => {
      var out = "", inner = copy bindings
      for (label, datum) in try entries(evaluate(source, bindings)) {
        if key is some(name) { inner[name] = label }
        inner[item] = datum
        out.add(try model_text(body, inner))
      }

      out
    }
  }
}

fn evaluate(term: Term, bindings: Bindings) -> Datum {
  match term {
    :constant(datum) => datum
    :name(name) => bindings[name]
    :list(items) => :list(items.map(item => evaluate(item, bindings)))
    :record(fields) => :record(fields.map(((name, field)) => (name, evaluate(field, bindings))))
    :index(whole, key) => part_of(evaluate(whole, bindings), evaluate(key, bindings))
    :negated(operand) => :flag(not (truth(evaluate(operand, bindings)) else return :broken))
    :infix(left, sign, right) => infix(evaluate(left, bindings), sign, evaluate(right, bindings))
    :piped(operand, filter, arguments) => {
      given = arguments.map(argument => evaluate(argument, bindings))
      piped(evaluate(operand, bindings), filter, given) else :broken
    }
    :total(addend, key, item, source) => {
      var total = Datum.number(0), inner = copy bindings
      passes = entries(evaluate(source, bindings)) else return :broken
      for (label, datum) in passes {
        if key is some(name) { inner[name] = label }
        inner[item] = datum
        total = infix(total, "+", evaluate(addend, inner))
      }

      total
    }
  }
}

// The samples have no index that's too large for an Int.
fn part_of(whole: Datum, key: Datum) -> Datum {
  match (whole, key) {
    (:list(items), :number(at)) => items.get(at) else :absent
    (:record(fields), :text(name)) => fields.first_where(field => field.0 == name)?.1 else :absent
    (:null | :absent, :number(_) | :text(_)) => :absent
    else => :broken
  }
}

fn infix(left: Datum, sign: Str, right: Datum) -> Datum {
  match (truth(left), sign, truth(right)) {
    (some(false), "and", _) | (_, "and", some(false)) => return :flag(false)
    (some(true), "and", some(true)) => return :flag(true)
    (some(true), "or", _) | (_, "or", some(true)) => return :flag(true)
    (some(false), "or", some(false)) => return :flag(false)
    else => if is_broken(left) or is_broken(right) { return :broken }
  }

  match (left, sign, right) {
    (_, "==", _) => :flag(are_alike(left, right))
    (_, "!=", _) => :flag(not are_alike(left, right))
    (_, "<", _) => :flag(is_before(left, right) else return :broken)
    (_, ">", _) => :flag(is_before(right, left) else return :broken)
    (_, "<=", _) => :flag(not (is_before(right, left) else return :broken))
    (_, ">=", _) => :flag(not (is_before(left, right) else return :broken))
    (_, "+" | "-" | "*", _) => calculated(left, sign, right) else :broken
    (_, "in", :list(items)) => :flag(items.any(item => are_alike(item, left)))
    (:text(name), "in", :record(fields)) => :flag(fields.any(field => field.0 == name))
    (:text(piece), "in", :text(text)) => :flag(text.contains(piece))
    else => :broken
  }
}

fn calculated(left: Datum, sign: Str, right: Datum) -> Datum? {
  (a, b) = (try operand(left), try operand(right))
  outcome(if sign == "+" { a.plus(b) } else if sign == "-" { a.minus(b) } else { a.times(b) })
}

fn operand(datum: Datum) -> Figure? {
  number = try figure(datum)
  if number.fits() { number } else { none }
}

fn outcome(number: Figure) -> Datum? {
  if number.fits() { Datum.of_number(number.plain()) } else { none }
}

pub fn Datum.of_number(source: Str) -> Datum {
  if source.to_int() is some(whole) and "{whole}" == source {
    :number(whole)
  } else {
    :written(source)
  }
}

fn figure(datum: Datum) -> Figure? {
  if datum is :number(_) | :written(_) { Figure.read(datum_source(datum)) } else { none }
}

// Returns -1, 0 or 1 if both are numbers.
fn order(left: Datum, right: Datum) -> Int? {
  (try figure(left)).minus(try figure(right)).digits.sign()
}

fn is_before(left: Datum, right: Datum) -> Bool? {
  if (left, right) is (:text(a), :text(b)) { return a < b }
  (try order(left, right)) < 0
}

fn are_alike(left: Datum, right: Datum) -> Bool {
  if order(left, right) is some(sign) { return sign == 0 }
  if (left, right) is not (:list(_), :list(_)) | (:record(_), :record(_)) { return left == right }

  (these, those) = (entries(left) else [], entries(right) else [])
  these.size == those.size
    and these.all(this => those.any(that => this.0 == that.0 and are_alike(this.1, that.1)))
}

// The only letter outside ASCII that the samples use is é.
fn piped(datum: Datum, filter: Str, arguments: [Datum]) -> Datum? {
  match (filter, datum) {
    ("default", :null | :absent) => arguments[0]
    ("default", _) => datum
    ("size", :text(text)) => :number(text.char_count())
    ("size", _) => :number((try entries(datum)).size)
    ("upper", _) => :text((try shown(datum)).upper_ascii().replace("é", "É"))
    ("lower", _) => :text((try shown(datum)).lower_ascii().replace("É", "é"))
    ("html", _) => :text((try shown(datum)).char_list().map(char => in_html(char)).join(""))
    ("url", _) => :text((try shown(datum)).bytes.map(byte => in_url(byte)).join(""))
    ("round", _) => outcome((try operand(datum)).round(try places_in(arguments[0])))
    ("grouped", _) => {
      [:text(gap), :text(point)] = arguments else return none
      :text((try operand(datum)).grouped(gap, point))
    }
    else => panic("the model has no filter named {filter}")
  }
}

fn places_in(datum: Datum) -> Int? {
  if datum is :number(places) and 0 <= places <= 18 { places } else { none }
}

table in_html(char: Char) -> Text {
  '&'  => "&amp;"
  '<'  => "&lt;"
  '>'  => "&gt;"
  '"'  => "&quot;"
  '\'' => "&#39;"
  else => "{char}"
}

fn in_url(byte: u8) -> Text {
  is_safe = byte is 'a'..='z' | 'A'..='Z' | '0'..='9' | '-' | '.' | '_' | '~'
  if is_safe { "{Char(byte)}" } else { "%" + Int(byte).hex(2).upper_ascii() }
}

fn is_broken(datum: Datum) -> Bool {
  datum is :broken | :absent
    or (entries(datum) is some(all) and all.any(entry => is_broken(entry.1)))
}

fn entries(datum: Datum) -> List<(Datum, Datum)>? {
  match datum {
    :list(items) => List.filled_by(items.size, at => (Datum.number(at), items[at]))
    :record(fields) => fields.map(((name, field)) => (Datum.text(name), field))
    else => none
  }
}

fn truth(datum: Datum) -> Bool? {
  if datum is :broken | :absent { return none }
  order(datum, :number(0)) != 0
    and datum is not :null | :flag(false) | :text("") | :list([]) | :record([])
}

fn shown(datum: Datum) -> Text? {
  match datum {
    :flag(flag) => "{flag}"
    :number(number) => "{number}"
    :text(text) | :written(text) => text
    else => none
  }
}

// A piece of a template as it's written. A tag holds what's between its edges.
pub type Token = text(Text) | blank(Text) | statement(Text) | comment(Text)

// Writes the template, with parentheses around every operation.
pub fn tokens_of(parts: [Part]) -> List<Token> { parts.flat_map(part => part_tokens(part)) }

fn part_tokens(part: Part) -> List<Token> {
  var tokens = List<Token>()
  match part {
    :text(text) => tokens.push(:text(text))
    :blank(term) => tokens.push(:blank(term_source(term)))
    :choice(branches, otherwise) => {
      for (condition, body) in branches {
        keyword = if tokens.is_empty() { "if" } else { "elif" }
        tokens.push(:statement("{keyword} {term_source(condition)}"))
        tokens.append(tokens_of(body))
      }

      tokens.push(:statement("else"))
      tokens.append(tokens_of(otherwise))
      tokens.push(:statement("endif"))
    }
    :repeat(key, item, source, body) => {
      variables = if key is some(name) { "{name}, {item}" } else { item }
      tokens.push(:statement("for {variables} in {term_source(source)}"))
      tokens.append(tokens_of(body))
      tokens.push(:statement("endfor"))
    }
  }

  tokens
}

// A tag is written with `before` and `after` inside its edges. Each is a dash, or nothing.
pub fn Token.source(self, before: Str = "", after: Str = "") -> Text {
  match self {
    :text(text) => text
    :blank(inside) => "\{\{{before} {inside} {after}}}"
    :statement(inside) => "\{%{before} {inside} {after}%}"
    :comment(inside) => "\{#{before} {inside} {after}#}"
  }
}

pub fn term_source(term: Term) -> Text {
  match term {
    :constant(datum) => datum_source(datum)
    :name(name) => name
    :list(items) => "[{items.map(term_source).join(",")}]"
    :record(fields) => braces(fields.map(((name, field)) => (name, term_source(field))))
    :index(whole, key) => "{term_source(whole)}[{term_source(key)}]"
    :negated(operand) => "(not {term_source(operand)})"
    :infix(left, sign, right) => "({term_source(left)} {sign} {term_source(right)})"
    :piped(operand, filter, []) => "({term_source(operand)}|{filter})"
    :piped(operand, filter, arguments) =>
      "({term_source(operand)}|{filter}({arguments.map(term_source).join(",")}))"
    :total(addend, key, item, source) => {
      variables = if key is some(name) { "{name},{item}" } else { item }
      "sum({term_source(addend)} for {variables} in {term_source(source)})"
    }
  }
}

// This is JSON too, unless something in it is broken or absent.
pub fn datum_source(datum: Datum) -> Text {
  match datum {
    :broken => `fail("on purpose")`
    :absent => `{}.absent`
    :null => "null"
    :flag(flag) => "{flag}"
    :number(number) => "{number}"
    :written(source) => source
    :text(text) => json.quote(text)
    :list(items) => "[{items.map(datum_source).join(",")}]"
    :record(fields) => braces(fields.map(((name, field)) => (name, datum_source(field))))
  }
}

fn braces(fields: [(Text, Text)]) -> Text {
  `{` + fields.map(((name, source)) => "{json.quote(name)}:{source}").join(",") + `}`
}

test "the model fills a small template" {
  parts: List<Part> = [
    :repeat("i", "x", :name("xs"), [:blank(:infix(:name("i"), "+", :name("x")))]),
  ]
  expect tokens_of(parts).map(token => token.source()).join("")
    == `{% for i, x in xs %}{{ (i + x) }}{% endfor %}`
  expect model_text(parts, Map.of_pairs([("xs", :list([:number(5), :number(7)]))])) == "58"
}
