// What each filter does to a known value.

import unicode
import ./operators { Misuse, answer, operand }
import ./value { Value }

const max_rounded_places = 18

pub table Filter | argument_count: Size {
  html           | 0
  url            | 0
  upper          | 0
  lower          | 0
  size           | 0
  round          | 1
  grouped        | 2
  default        | 1
}

pub fn Filter.apply(self, value: Value, arguments: [Value] = []) -> Value fails Misuse {
  require arguments.size == @argument_count

  match self {
    :html => Value.of_text(escape_html(@text_of(value)))
    :url => Value.of_text(@text_of(value).percent_encode())
    :upper => Value.of_text(unicode.upper(@text_of(value)))
    :lower => Value.of_text(unicode.lower(@text_of(value)))
    :size => Value.of_int(size_of(value) else fail @refusal(value))
    :round => answer(operand(@name, value).round(places_in(arguments[0])))
    :grouped =>
      Value.of_text(operand(@name, value).grouped(mark_in(arguments[0]), mark_in(arguments[1])))
    :default => panic("`default` doesn't wait for its argument, so `simplify` works it out")
  }
}

fn places_in(argument: Value) -> Size {
  if argument is :number(number)
      and number.int() is some(count)
      and 0 <= count <= max_rounded_places {
    return count
  }

  fail Misuse {
    message: "`round` takes 0 to {max_rounded_places} places, with no fraction or exponent",
  }
}

fn mark_in(argument: Value) -> Frozen<Text> {
  if argument is :text(text) { return text }
  fail Misuse { message: "`grouped` takes text for its gap and its point, not {argument.kind()}" }
}

fn Filter.text_of(self, value: Value) -> Text { value.shown() else fail @refusal(value) }

fn Filter.refusal(self, value: Value) -> Misuse {
  Misuse { message: "`{@name}` doesn't work on {value.kind()}" }
}

fn escape_html(text: Str) -> Text {
  var out = ""
  out.add_html_escaped(text)
  out
}

fn size_of(value: Value) -> Size? {
  match value {
    :text(text) => text.char_count()
    :list(items, _) => items.size
    :record(fields, _) => fields.size
    :null | :bool(_) | :number(_) => none
  }
}
