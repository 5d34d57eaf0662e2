// A template as a tree. A stage turns one such tree into another.

import ./value { Value }

pub type Expr = known(Value) | name(Text)

// An expression, and the byte offset in the template at which a message should point.
pub data Located { expr: Expr, offset: Size }

pub type Node = text(Text) | blank(Located)

// Adds text to the end of a block. Two texts are never left side by side, because the printer
// escapes each one separately.
pub fn add_text(edit block: List<Node>, text: Str) {
  if text.is_empty() { return }
  if edit block.last() is some(:text(last)) { last.add(text) } else { block.push(:text(text)) }
}
