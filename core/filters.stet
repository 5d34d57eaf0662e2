// What each filter does to a known value.

import unicode
import ./operators { Misuse }
import ./value { Value }

pub type Filter = html | url | upper | lower | size

pub fn Filter.apply(self, value: Value) -> Value fails Misuse {
  match self {
    :html => Value.of_text(escape_html(@text_of(value)))
    :url => Value.of_text(@text_of(value).percent_encode())
    :upper => Value.of_text(unicode.upper(@text_of(value)))
    :lower => Value.of_text(unicode.lower(@text_of(value)))
    :size => Value.of_int(size_of(value) else fail @refusal(value))
  }
}

fn Filter.text_of(self, value: Value) -> Text { value.shown() else fail @refusal(value) }

fn Filter.refusal(self, value: Value) -> Misuse {
  Misuse { message: "`{@name}` doesn't work on {value.kind()}" }
}

fn escape_html(text: Str) -> Text {
  var out = ""
  out.add_html_escaped(text)
  out
}

fn size_of(value: Value) -> Size? {
  match value {
    :text(text) => text.char_count()
    :list(items, _) => items.size
    :record(fields, _) => fields.size
    :null | :bool(_) | :number(_) => none
  }
}
