// Reads a template's text and tags into a tree.

import json
import scan { Scanner }
import ./depth { max_nesting }
import ./escape { first_opener, opens_tag, reading, reads_opener }
import ./meaning { World }
import ./output { adds_node, followed, output }
import ./parse_expr { next_offset, parse_expr, parse_variables, parse_word }
import ./strings { Quoted, is_at, is_at_lone_string, is_bare }
import ./tags { close_tag, eat_opening, eat_text, skip_comment }
import ./tree { Branch, Choice, Located, Loop, Node, add_text }

// What ended a block: a tag, which has been read as far as its keyword, or else the template's end.
data Ending { keyword: Text?, offset: Size }

pub fn parse(template: Str) -> List<Node> fails scan.ParseError {
  // Text that has been escaped is read back as that text.
  claim if succeeds and reading(template) is some(shown) {
    every world: World { output(result, world) == shown }
  }

  var input = scan.new(template)
  (block, ending) = parse_block(edit input) catch TooDeep(_) {
    fail input.error("blocks are nested more than {max_nesting} deep")
  }

  if ending.keyword is some(keyword) {
    fail input.error_at(ending.offset, "this `{keyword}` has no block to belong to")
  }

  block
}

fn parse_block(edit input: Scanner) -> (List<Node>, Ending) {
  max_depth max_nesting + 1  // The first call is for the template itself.
  claim if succeeds and is_bare(old input) and reading((old input).rest) is some(shown) {
    every world: World { output(result.0, world) == shown }
  }

  var block = List<Node>()
  loop {
    invariant if is_bare(old input) and reading((old input).rest) is some(shown) {
      is_bare(input)
        and reading(input.rest) is not none
        and every world: World { followed(output(block, world), reading(input.rest)) == shown }
    }

    add_text(edit block, eat_text(edit input))
    offset = input.offset()
    if input.is_at_end() { return (block, Ending { keyword: none, offset }) }

    if eat_blank(edit input) is some(blank) {
      proof adds_node(block, :blank(blank))
      block.push(:blank(blank))
    } else if eat_opening(edit input, `{%`) {
      keyword = parse_word(edit input, "if, elif, else, endif, for or endfor", is_keyword)
      match keyword {
        "if" => block.push(:choice(parse_choice(edit input, offset)))
        "for" => block.push(:for_each(parse_loop(edit input, offset)))
        else => return (block, Ending { keyword, offset })
      }
    } else {
      skip_comment(edit input)
    }
  }
}

// Reads a blank, if one comes next.
fn eat_blank(edit input: Scanner) -> Located? {
  spec source = (old input).rest.bytes
  claim if succeeds
      and is_bare(old input)
      and opens_tag(source, 0)
      and reading(source) is some(shown) {
    is_bare(input)
      and result is some(blank)
      and blank.expr is :known(:text(text))
      and reading(input.rest) is some(rest)
      and shown == text.value.bytes + rest
  }

  proof if opens_tag(source, 0) and reading(source) is not none { reads_opener(source) }
  if not eat_opening(edit input, `{{`) { return none }
  spec opener = first_opener(source)
  spec string = Quoted { text: opener, after: source[min(opener.size + 5, source.size)..] }
  prove if is_bare(old input) and opens_tag(source, 0) and reading(source) is not none {
    is_before_string(input, string)
  }

  parse_located(edit input, `}}`)
}

fn is_keyword(word: Str) -> Bool { word is "if" | "elif" | "else" | "endif" | "for" | "endfor" }

fn parse_choice(edit input: Scanner, start: Size) -> Choice {
  var branches = List<Branch>()
  loop {
    condition = parse_located(edit input, `%}`)
    (body, ending) = parse_block(edit input)
    branches.push(Branch { condition, body })
    if ending.keyword == "elif" { continue }

    if ending.keyword == "else" {
      close_tag(edit input, `%}`)
      return Choice { branches, otherwise: parse_last_block(edit input, start, "endif") }
    }

    close_block(edit input, start, ending, "endif")
    return Choice { branches, otherwise: [] }
  }
}

fn parse_loop(edit input: Scanner, start: Size) -> Loop {
  variables = parse_variables(edit input)
  source = parse_located(edit input, `%}`)
  Loop { variables, source, body: parse_last_block(edit input, start, "endfor") }
}

// Reads a block that only `closer` can end. Its opening tag is at `start`.
fn parse_last_block(edit input: Scanner, start: Size, closer: Str) -> List<Node> {
  (block, ending) = parse_block(edit input)
  close_block(edit input, start, ending, closer)
  block
}

fn close_block(edit input: Scanner, start: Size, ending: Ending, closer: Str) {
  keyword = ending.keyword else fail input.error_at(start, "this block has no `{closer}`")
  if keyword != closer { fail input.error_at(ending.offset, "expected `{closer}`") }
  close_tag(edit input, `%}`)
}

// Reads an expression, and then the end of its tag.
fn parse_located(edit input: Scanner, closing: Str) -> Located {
  claim every string: Quoted {
    if succeeds and closing == `}}` and is_before_string(old input, string) {
      result.expr is :known(:text(text))
        and text.value.bytes == string.text
        and is_at(input, string.after[3..])
    }
  }

  offset = next_offset(edit input)
  prove every string: Quoted {
    if is_before_string(old input, string) { is_at_lone_string(input, string) }
  }

  expr = parse_expr(edit input) catch TooDeep(_) {
    fail input.error_at(offset, "this expression has more than {max_nesting} levels")
  }

  close_tag(edit input, closing)
  Located { expr, offset }
}

// Whether all that's left of a blank is a space and one string.
spec fn is_before_string(input: Scanner, string: Quoted) -> Bool {
  is_at(input, [' '] + json.quoted(string.text) + string.after)
    and appears_at(string.after, ` }}`, 0)
}
