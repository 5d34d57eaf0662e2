// Fills a template in stages. `fill` puts in the values that are known now, and returns a template
// for the rest. `render` is the last stage, and returns the final text.
//
//     page = stagefill.fill(`{{ shop }}: hello, {{ name }}`, `{"shop": "Fern"}`)
//     stagefill.render(page.template, `{"name": "Ada"}`)  // "Fern: hello, Ada"

pub module

import scan
import ./core/depth { max_nesting }
import ./core/escape { reading }
import ./core/meaning { World, given }
import ./core/mistakes { block_holds, found_faults }
import ./core/names { block_uses, free_names, has_all }
import ./core/output { output }
import ./core/parse { parse }
import ./core/print { print }
import ./core/progress { is_plain }
import ./core/read_back { flattened, is_same_block }
import ./core/stage { Fault }
import ./core/tree { Failure, Node }
import ./core/value { read_values }

// What's left after a stage.
pub data Remainder {
  // This is a template even if it needs nothing more, so get the final text from `render`.
  template: Text,
  // The names that the template still uses, once each, in the order in which they come. Those in
  // the list of a loop or a sum of one pass count as coming where its variable is used.
  needs: List<Text>,
  // The mistakes that this call found and left in the template as `fail("…")`, ordered by their
  // places. Each will fail the stage that reaches it, and no later `fill` will list it again.
  mistakes: List<Mistake>,
}

// What's wrong, and where, in the template that this call was given. Both numbers count from 1.
pub data Mistake { line: Int, column: Int, message: Text }

pub type Error =
  // The template isn't written correctly.
  | bad_template(Mistake)
  // The values aren't a JSON object.
  | bad_values(Text)
  // The template and the values don't fit together, and no later value could change that.
  | cant_fill(Mistake)
  // `render` wasn't given these names, and needs them.
  | missing(List<Text>)
  // With the values written into it, an expression in the remainder would nest too deep to be read.
  | remainder_too_deep

Error is Shown {
  fn text(self) -> Text {
    match self {
      :bad_template(mistake) | :cant_fill(mistake) =>
        "line {mistake.line}, column {mistake.column}: {mistake.message}"
      :bad_values(reason) => "can't read the values: {reason}"
      :missing(names) => "no value was given for {names.join(", ")}"
      :remainder_too_deep => "the remainder has an expression of more than {max_nesting} levels"
    }
  }
}

// Fills in the values, which are the members of a JSON object. A name that isn't among them is
// unknown, and whatever depends on it is left for a later stage.
pub fn fill(template: Str, values: Str) -> Remainder fails Error {
  // What's returned is the stage's tree, printed, and just the names that the tree uses.
  claim if succeeds {
    remaining = run_stage(template, values)
    result.template == print(remaining)
      and every name: Text { result.needs.has(name) == block_uses(remaining, name) }
  }

  // A name that was given is never asked for again.
  claim if succeeds and read_values(values) returns known {
    every name in result.needs { not known.has(name) }
  }

  // The messages that are listed are just those of the failures that the stage found and left.
  claim if succeeds {
    remaining = run_stage(template, values)
    every message: Text {
      (any mistake in result.mistakes { mistake.message == message })
        == block_holds(remaining, :found(message))
    }
  }

  // No failure is left in silence, unless the template already had it.
  claim if succeeds and parse(template) returns tree {
    remaining = run_stage(template, values)
    every failure: Failure {
      if block_holds(remaining, failure) and not block_holds(tree, failure) {
        any mistake in result.mistakes { mistake.message == failure.message() }
      }
    }
  }

  // With every value given, the remainder is the final text, escaped.
  claim if succeeds
      and parse(template) returns tree
      and read_values(values) returns known
      and has_all(known, tree) {
    reading(result.template) is not none and every later: World {
      reading(result.template) == output(tree, given(known, later))
    }
  }

  // What can be read is only refused if no later value could give it a text, or if an expression
  // that still needs a name is too deep.
  claim if fails and parse(template) returns tree and read_values(values) returns known {
    if fails :cant_fill(_) {
      every later: World { output(tree, given(known, later)) is none }
    } else {
      fails :remainder_too_deep and not has_all(known, tree)
    }
  }

  // Any remainder reads back as the tree that was printed, once a stage with no values has turned
  // its quoted openers back into text. This is the link between stages that isn't proved.
  tested claim if succeeds {
    is_same_block(
      flattened(run_stage(result.template, `{}`)),
      flattened(run_stage(template, values)),
    )
  }

  remaining = run_stage(template, values)
  text = print(remaining) catch TooDeep(_) { fail :remainder_too_deep }
  Remainder {
    template: text,
    needs: free_names(remaining).into_list(),
    mistakes: mistakes_of(template, found_faults(remaining)),
  }
}

// Fills in the last values, and returns the final text. It fails if `fill` would still need a name.
pub fn render(template: Str, values: Str) -> Text fails Error {
  // The text, or the failure, is what it would be whatever the names that weren't given stood for.
  claim if parse(template) returns tree and read_values(values) returns known {
    every later: World {
      if succeeds {
        output(tree, given(known, later)) == result.bytes
      } else if fails :cant_fill(_) {
        output(tree, given(known, later)) is none
      }
    }
  }

  // The names that are missing are just those that are left, and none of them was given.
  claim if fails :missing(names) and read_values(values) returns known {
    remaining = run_stage(template, values)
    (every name: Text { names.has(name) == block_uses(remaining, name) })
      and every name in names { not known.has(name) }
  }

  // Escaped text comes out as that text, whatever the values are.
  claim if succeeds and reading(template) is some(shown) { result.bytes == shown }

  // Giving the names that a template uses is enough to finish it.
  claim if parse(template) returns tree
      and read_values(values) returns known
      and has_all(known, tree) {
    succeeds or fails :cant_fill(_)
  }

  remaining = run_stage(template, values)
  prove if reading(template) is some(shown) { output(remaining, World { fields: [] }) == shown }
  match remaining {
    [] => ""
    [:text(text)] => text
    else => fail :missing(free_names(remaining).into_list())
  }
}

fn run_stage(template: Str, values: Str) -> List<Node> fails Error {
  claim if parse(template) returns tree and read_values(values) returns known {
    every later: World {
      output(tree, given(known, later)) == if succeeds { output(result, later) } else { none }
    }
  }

  claim if succeeds and read_values(values) returns known {
    every name: Text {
      if block_uses(result, name) { not known.has(name) }
    }
  }

  claim if parse(template) returns tree
      and read_values(values) returns known
      and has_all(known, tree) {
    if succeeds { is_plain(result) } else { fails :cant_fill(_) }
  }

  claim if succeeds and reading(template) is some(shown) {
    every later: World { output(result, later) == shown }
  }

  claim if succeeds and parse(template) returns tree {
    every failure: Failure {
      if block_holds(result, failure) { failure is :found(_) or block_holds(tree, failure) }
    }
  }

  tree = parse(template) catch e {
    fail :bad_template(mistake_at(template, e.offset, e.message))
  }

  known = read_values(values) catch e { fail :bad_values("{e}") }
  stage.run(tree, known) catch e {
    fail :cant_fill(mistake_at(template, e.offset, e.failure.message()))
  }
}

// The faults have to be in order. Each place is counted on from the one before, since counting from
// the start of the template, or even of a long line, would take quadratic time.
fn mistakes_of(template: Str, faults: [Fault]) -> List<Mistake> {
  claim result.size == faults.size
    and every at in 0..faults.size { result[at].message == faults[at].failure.message() }

  var mistakes = List<Mistake>(), offset = 0, line = 1, column = 1
  for fault in faults {
    gap = template[offset..fault.offset]
    moved = scan.position(gap, gap.size)
    offset = fault.offset
    line += moved.line - 1
    column = if moved.line == 1 { column + moved.column - 1 } else { moved.column }
    mistakes.push(Mistake { line, column, message: fault.failure.message() })
  }

  mistakes
}

fn mistake_at(template: Str, offset: Size, message: Str) -> Mistake {
  position = scan.position(template, offset)
  Mistake { line: position.line, column: position.column, message }
}
