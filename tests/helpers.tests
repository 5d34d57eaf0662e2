import stagefill { fill, render }

// Returns the template that remains after one stage.
pub fn left(template: Str, values: Str = `{}`) -> Text { fill(template, values).template }

// Returns the message with which rendering fails, or "no failure".
pub fn complaint(template: Str, values: Str = `{}`) -> Text {
  _ = render(template, values) catch e { return "{e}" }
  "no failure"
}

// Returns a template that's just one blank.
pub fn blank(expr: Str) -> Text { `{{ ` + expr + ` }}` }
