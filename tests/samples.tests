// Makes random templates, and values for them.
//
// Terms are mostly of the kind that their place needs, or else nearly every template would fail.

import random { Rng }
import ./helpers { pick }
import ./model { Bindings, Datum, Part, Term, Token, tokens_of }

// Loops take their variables from these too, and some are what a variable would be renamed to.
pub const all_names: List<Text> = ["a", "b", "a_2", "b_2", "a_3"]

const field_names: List<Text> = ["p", "q }}"]
const value_texts: List<Text> = ["", " ", "p", `{`, `{ a }}`, `{{ a }}`, "%", "#", "-", `"\`, "\n"]

// Each filter changes one of these, and `html` and `url` change it again if they're repeated.
const filter_texts: List<Text> = ["a b&c", "<É>", "é's"]
const template_texts: List<Text> = ["x", " ", `{ `, `}`, "%", "#", "-", "\n"]

const comment_texts: List<Text> = ["", `{{ a }}`, `{% endif %}`, `"`, `{ #`, "-"]
const gaps: List<Text> = ["", " ", "\n\t"]

const fractions: List<Datum> = [
  :written("1.0"),
  :written("0.50"),
  :written("-0.0"),
  :written("2E+0"),
  :written("-1e-1"),
  :written("-1234.565"),
]

// :number is a whole number, and :amount is any number.
type Kind = null | flag | number | amount | text | list(Kind) | record(Kind)
type Kinds = Map<Text, Kind>

pub data Sample { parts: List<Part>, template: Text, bindings: Bindings }

pub fn sample(edit rng: Rng) -> Sample {
  kinds = Map.of(all_names, name => (name, any_kind(edit rng)))
  parts = any_parts(edit rng, kinds, 3)
  Sample {
    parts,
    template: with_dashes(edit rng, with_comments(edit rng, tokens_of(parts))),
    bindings: Map.of(all_names, name => (name, any_datum(edit rng, kinds[name]))),
  }
}

fn with_comments(edit rng: Rng, tokens: [Token]) -> List<Token> {
  tokens.flat_map(token => {
    if rng.chance(0.1) { [Token.comment(pick(edit rng, comment_texts)), token] } else { [token] }
  })
}

// Gives some tags a dash, and new whitespace for it to trim. No dash faces whitespace that the
// template had already, so the text stays the same unless one trims a value.
fn with_dashes(edit rng: Rng, tokens: [Token]) -> Text {
  var out = ""
  for at, token in tokens {
    if token is :text(text) {
      out.add(text)
      continue
    }

    follows_space = tokens.get(at - 1) is some(:text(text)) and text.trim_end() != text
    precedes_space = tokens.get(at + 1) is some(:text(text)) and text.trim_start() != text
    before = if not follows_space and rng.chance(0.3) { "-" } else { "" }
    after = if not precedes_space and rng.chance(0.3) { "-" } else { "" }
    if before == "-" { out.add(pick(edit rng, gaps)) }
    out.add(token.source(before, after))
    if after == "-" { out.add(pick(edit rng, gaps)) }
  }

  out
}

fn simple_kind(edit rng: Rng) -> Kind {
  pick(edit rng, [Kind.flag, :number, :amount, :text, :text])
}

fn any_kind(edit rng: Rng) -> Kind {
  match rng.below(16) {
    0..=3 => :list(any_kind(edit rng))
    4 | 5 => :record(any_kind(edit rng))
    6 => :null
    else => simple_kind(edit rng)
  }
}

fn any_datum(edit rng: Rng, kind: Kind) -> Datum {
  match kind {
    :null => :null
    :flag => :flag(rng.chance(0.5))
    :number => :number(rng.below(4) - 1)
    :amount => if rng.chance(0.7) {
      pick(edit rng, fractions)
    } else {
      any_datum(edit rng, :number)
    }
    :text => :text(pick(edit rng, value_texts + filter_texts))
    :list(inner) => :list(List.filled_by(rng.below(4), _ => any_datum(edit rng, inner)))
    :record(inner) =>
      :record(shuffled_fields(edit rng).map(name => (name, any_datum(edit rng, inner))))
  }
}

fn shuffled_fields(edit rng: Rng) -> List<Text> { rng.sample(field_names, field_names.size) }

fn any_parts(edit rng: Rng, kinds: Kinds, depth: Int) -> List<Part> {
  List.filled_by(1 + rng.below(3), _ => any_part(edit rng, kinds, depth))
}

fn any_part(edit rng: Rng, kinds: Kinds, depth: Int) -> Part {
  match rng.below(if depth > 0 { 7 } else { 3 }) {
    0 => :text(pick(edit rng, template_texts))
    1 | 2 => :blank(term_of(edit rng, simple_kind(edit rng), kinds, 2))
    3 => {
      branches = List.filled_by(1 + rng.below(3), _ => {
        (any_term(edit rng, kinds, 3), any_parts(edit rng, kinds, depth - 1))
      })

      :choice(branches, if rng.chance(0.5) { any_parts(edit rng, kinds, depth - 1) } else { [] })
    }
    4 => alias_loop(edit rng, kinds, depth)
    else => any_loop(edit rng, kinds, depth)
  }
}

// Makes a loop that gives a name a second one, which is then used inside another loop. That's what
// leads to collisions, and it seldom comes up by chance.
fn alias_loop(edit rng: Rng, kinds: Kinds, depth: Int) -> Part {
  (alias, name) = (pick(edit rng, all_names), pick(edit rng, all_names))
  var inner = copy kinds
  inner[alias] = kinds[name]

  var nested = any_loop(edit rng, inner, depth)
  if edit nested is :repeat(_, _, _, body) {
    body.push(:blank(:infix(:name(alias), "==", :name(name))))
  }

  :repeat(none, alias, :list([:name(name)]), [nested])
}

fn any_loop(edit rng: Rng, kinds: Kinds, depth: Int) -> Part {
  Heading { key, item, source, inner } = any_heading(edit rng, kinds, 2)
  :repeat(key, item, source, any_parts(edit rng, inner, depth - 1))
}

// The term often has the item in it, beside a name from outside that the item may collide with.
fn any_sum(edit rng: Rng, kind: Kind, kinds: Kinds, depth: Int) -> Term {
  Heading { key, item, source, inner } = any_heading(edit rng, kinds, depth)
  var term = term_of(edit rng, kind, inner, depth + rng.below(2))
  if inner[item] == :number or inner[item] == kind { term = :infix(term, "*", :name(item)) }
  :total(term, key, item, source)
}

// The start of a loop or a sum. `inner` is the kind of each name inside it.
data Heading { key: Text?, item: Text, source: Term, inner: Kinds }

fn any_heading(edit rng: Rng, kinds: Kinds, depth: Int) -> Heading {
  variables = rng.sample(all_names, 2)
  (source, kind) = any_collection(edit rng, kinds, depth)
  :list(item_kind) | :record(item_kind) = kind else panic("a collection is a list or a record")
  key: Text? = if rng.chance(0.4) { variables[1] } else { none }

  var inner = copy kinds
  inner[variables[0]] = item_kind
  if key is some(name) {
    inner[name] = if kind is :list(_) { :number } else { :text }
  }

  Heading { key, item: variables[0], source, inner }
}

// Prefers a name, since a loop only stays in a remainder if its source is unknown.
fn any_collection(edit rng: Rng, kinds: Kinds, depth: Int) -> (Term, Kind) {
  names = all_names.filter(name => kinds[name] is :list(_) | :record(_))
  if rng.choice(names) is some(name) and rng.chance(0.6) { return (:name(name), kinds[name]) }

  item_kind = likely_kind(edit rng, kinds)
  kind: Kind = if rng.chance(0.8) { :list(item_kind) } else { :record(item_kind) }
  (term_of(edit rng, kind, kinds, depth), kind)
}

// Returns the kind of some name, or of what's in it, so that terms often use names.
fn likely_kind(edit rng: Rng, kinds: Kinds) -> Kind {
  kind = pick(edit rng, kinds.values())
  if kind is :list(inner) | :record(inner) and rng.chance(0.7) { inner } else { kind }
}

fn any_term(edit rng: Rng, kinds: Kinds, depth: Int) -> Term {
  term_of(
    edit rng,
    if rng.chance(0.5) { :flag } else { likely_kind(edit rng, kinds) },
    kinds,
    depth,
  )
}

fn term_of(edit rng: Rng, kind: Kind, kinds: Kinds, depth: Int) -> Term {
  if rng.chance(0.01) { return :constant(:broken) }
  if rng.chance(0.01) { return :name(pick(edit rng, all_names)) }

  names = all_names.filter(name => kinds[name] == kind)
  if not names.is_empty() and (depth == 0 or rng.chance(0.5)) {
    return :name(pick(edit rng, names))
  }

  if depth == 0 { return :constant(any_datum(edit rng, kind)) }

  part = depth - 1
  match rng.below(18) {
    0 => :index(term_of(edit rng, :list(kind), kinds, part), term_of(edit rng, :number, kinds, 0))
    1 => :index(
      term_of(edit rng, :record(kind), kinds, part),
      :constant(:text(pick(edit rng, field_names))),
    )
    2 | 3 => :piped(lacking_term(edit rng, kind, kinds, part), "default", [
      term_of(edit rng, kind, kinds, part),
    ])
    else => operation_of(edit rng, kind, kinds, part)
  }
}

// Returns a term that's often null or isn't there, and is otherwise of this kind.
fn lacking_term(edit rng: Rng, kind: Kind, kinds: Kinds, depth: Int) -> Term {
  match rng.below(if depth > 0 { 8 } else { 5 }) {
    0 => term_of(edit rng, :null, kinds, 0)
    1 => term_of(edit rng, kind, kinds, depth)
    2 => :index(term_of(edit rng, :list(kind), kinds, depth), term_of(edit rng, :number, kinds, 0))
    3 | 4 =>
      :index(term_of(edit rng, :record(kind), kinds, depth), term_of(edit rng, :text, kinds, 0))
    5 => :index(
      lacking_term(edit rng, :record(kind), kinds, depth - 1),
      term_of(edit rng, :text, kinds, 0),
    )
    6 => {
      items = List.filled_by(2, _ => lacking_term(edit rng, kind, kinds, depth - 1))
      :index(:list(items), term_of(edit rng, :number, kinds, 0))
    }
    else => {
      fallback = lacking_term(edit rng, kind, kinds, depth - 1)
      :piped(lacking_term(edit rng, kind, kinds, depth - 1), "default", [fallback])
    }
  }
}

fn operation_of(edit rng: Rng, kind: Kind, kinds: Kinds, depth: Int) -> Term {
  other = likely_kind(edit rng, kinds)
  match (kind, rng.below(11)) {
    (:flag, 0) => :negated(any_term(edit rng, kinds, depth))
    (:flag, 1..=3) => {
      sign = pick(edit rng, ["and", "or"])
      :infix(any_term(edit rng, kinds, depth), sign, any_term(edit rng, kinds, depth))
    }
    (:flag, 4) => {
      right = pick(edit rng, [other, other, :null])
      infix_of(edit rng, other, pick(edit rng, ["==", "!="]), right, kinds, depth)
    }
    (:flag, 5) => infix_of(edit rng, other, "in", :list(other), kinds, depth)
    (:flag, 6) => infix_of(edit rng, :text, "in", sized_kind(edit rng, other), kinds, depth)
    (:flag, _) => {
      ordered = if other is :number | :amount | :text { other } else { :amount }
      infix_of(edit rng, ordered, pick(edit rng, ["<", "<=", ">", ">="]), ordered, kinds, depth)
    }
    (:null, _) | (:amount, 0..=2) => term_of(edit rng, kind, kinds, 0)
    (:amount, 3..=5) =>
      :piped(term_of(edit rng, kind, kinds, depth), "round", [term_of(edit rng, :number, kinds, 0)])
    (:number, 0..=2) =>
      :piped(term_of(edit rng, sized_kind(edit rng, other), kinds, depth), "size", [])
    (:number | :amount, 6 | 7) => any_sum(edit rng, kind, kinds, depth)
    (:number | :amount, _) =>
      infix_of(edit rng, kind, pick(edit rng, ["+", "-", "*"]), kind, kinds, depth)
    (:text, 0 | 1) => {
      marks = List.filled_by(2, _ => term_of(edit rng, :text, kinds, 0))
      :piped(term_of(edit rng, :amount, kinds, depth), "grouped", marks)
    }
    (:text, _) => {
      filter = pick(edit rng, ["html", "url", "upper", "lower"])
      :piped(term_of(edit rng, simple_kind(edit rng), kinds, depth), filter, [])
    }
    (:list(inner), _) =>
      :list(List.filled_by(rng.below(3), _ => term_of(edit rng, inner, kinds, depth)))
    (:record(inner), _) =>
      :record(shuffled_fields(edit rng).map(name => (name, term_of(edit rng, inner, kinds, depth))))
  }
}

fn sized_kind(edit rng: Rng, item: Kind) -> Kind {
  pick(edit rng, [Kind.text, :list(item), :record(item)])
}

fn infix_of(edit rng: Rng, left: Kind, sign: Str, right: Kind, kinds: Kinds, depth: Int) -> Term {
  :infix(term_of(edit rng, left, kinds, depth), sign, term_of(edit rng, right, kinds, depth))
}
