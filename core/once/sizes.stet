// Judges what's small enough to be written again at each use, which is easier to read.

import ../tree { Expr }
import ../value { Value }

// These are in bytes, and are approximate.
const max_copied_size = 60
const max_repeated_size = 200

// Each part counts this much more, for its quotes or brackets and a separator.
const punctuation_size = 4

// Whether a waiting expression can be copied to each use of a variable that stands for it.
internal fn is_copyable(expr: Expr) -> Bool { room_after(expr, max_copied_size) >= 0 }

// Whether a value or a table can be repeated in each tag that waits for it.
internal fn is_small(expr: Expr) -> Bool { room_after(expr, max_repeated_size) >= 0 }

// Returns about how many of `room` bytes are left once the expression is written. Anything that may
// be slow to work out takes all the room. Counting stops below 0, so a large expression takes no
// longer than a small one.
fn room_after(expr: Expr, room: Int) -> Int {
  var left = room - punctuation_size
  match expr {
    :known(value) => return room_after_value(value, room)
    :name(name) => left -= name.size
    :failure(failure) => left -= failure.message().size
    :labeled(_) => {}
    :list(items) => for item in items {
      if left < 0 { break }
      left = room_after(item, left)
    }
    :record(fields) => for name, field in fields {
      if left < 0 { break }
      left = room_after(field, left - name.size)
    }
    :lookup(whole, key) => if left >= 0 { left = room_after(key, room_after(whole, left)) }
    :negation(operand) => left = room_after(operand, left)
    :junction(_, _, _) | :operation(_, _, _) | :filtered(_, _, _) | :sum(_) => return -1
  }

  left
}

fn room_after_value(value: Value, room: Int) -> Int {
  var left = room - punctuation_size
  match value {
    :null | :bool(_) => {}
    :number(number) => left -= number.source.size
    :text(text) => left -= text.size
    :list(items, _) => for item in items {
      if left < 0 { break }
      left = room_after_value(item, left)
    }
    :record(fields, _) => for name, field in fields {
      if left < 0 { break }
      left = room_after_value(field, left - name.size)
    }
  }

  left
}
