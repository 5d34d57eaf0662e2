// Reads a template's text and tags into a tree.

import scan { Scanner }
import ./escape { find_tag }
import ./parse_expr { next_offset, parse_expr }
import ./tree { Located, Node, add_text }
import ./value { max_nesting }

pub fn parse(template: Str) -> List<Node> fails scan.ParseError {
  var input = scan.new(template), block = List<Node>()
  loop {
    add_text(edit block, eat_text(edit input))
    if input.is_at_end() { return block }
    input.expect_token(`{{`)
    block.push(:blank(parse_located(edit input)))
    input.expect_token(`}}`)
  }
}

// Consumes everything before the next tag.
fn eat_text(edit input: Scanner) -> Str {
  text = input.rest[..find_tag(input.rest)]
  _ = input.eat(text)
  text
}

fn parse_located(edit input: Scanner) -> Located {
  offset = next_offset(edit input)
  expr = parse_expr(edit input) catch TooDeep(_) {
    fail input.error_at(offset, "this expression has more than {max_nesting} levels")
  }

  Located { expr, offset }
}
