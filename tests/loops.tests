import stagefill { fill, render }
import ./helpers { complaint, left }

const listing = `{% for i, x in xs %}{% if i > 0 %}, {% endif %}{{ i }}={{ x }}{% endfor %}`

test "a loop visits a list's items or a record's fields, in order" {
  expect render(listing, `{"xs": ["a", "b"]}`) == "0=a, 1=b"
  expect render(listing, `{"xs": []}`) == ""
  expect render(`{% for k, v in r %}{{ k }}{{ v }}{% endfor %}`, `{"r": {"z": 1, "a": 2}}`)
    == "z1a2"
}

test "a loop over a known list is unrolled, though its body needs more" {
  first = fill(`{% for x in xs %}{{ x }}:{{ cart[x] }} {% endfor %}`, `{"xs": ["fig", "yam"]}`)
  expect first.template == `fig:{{ cart.fig }} yam:{{ cart.yam }} `
  expect first.needs == ["cart"]
}

test "a loop is unrolled if only its items are unknown" {
  expect left(`{% for i, x in [a, 5] %}{{ i }}{{ x }}{% endfor %}`) == `0{{ a }}15`
  expect left(`{% for k, x in {"p": a} %}{{ k }}{{ x.b }}{% endfor %}`) == `p{{ a.b }}`
}

test "an unknown list isn't taken to be empty" {
  expect left(listing) == listing
  expect render(listing, `{}`) fails :missing(["xs"])
}

test "the body of a loop that stays is filled" {
  first = left(`{% for x in xs %}{{ sign }}{{ x }}{% endfor %}`, `{"sign": "€"}`)
  expect first == `{% for x in xs %}€{{ x }}{% endfor %}`
}

test "a variable hides a value of the same name, but only inside its loop" {
  template = `{% for x in xs %}{{ x }}{% endfor %}{{ x }}`
  expect fill(template, `{}`).needs == ["xs", "x"]
  expect left(template, `{"x": 0}`) == `{% for x in xs %}{{ x }}{% endfor %}0`
  expect render(template, `{"x": 0, "xs": [1, 2]}`) == "120"
  expect fill(`{% for x in x %}{{ x }}{% endfor %}`, `{}`).needs == ["x"]
}

test "a variable that would hide an unrolled item is renamed" {
  first = fill(
    `{% for who in [user] %}{% for user in team %}{{ who }}>{{ user }} {% endfor %}{% endfor %}`,
    `{}`,
  )
  expect first.template == `{% for user_2 in team %}{{ user }}>{{ user_2 }} {% endfor %}`
  expect first.needs == ["team", "user"]
  expect render(first.template, `{"user": "A", "user_2": "?", "team": ["B", "C"]}`) == "A>B A>C "
}

// Puts the body where `y` stands for the unknown name `x`.
fn with_y_as_x(body: Str) -> Text { left(`{% for y in [x] %}` + body + `{% endfor %}`) }

test "a new name doesn't collide either" {
  expect with_y_as_x(`{% for x in l %}{{ [x, y, x_2] }}{% endfor %}`)
    == `{% for x_3 in l %}{{ [x_3, x, x_2] }}{% endfor %}`
  expect with_y_as_x(`{% for x_2, x in l %}{{ [x, y, x_2] }}{% endfor %}`)
    == `{% for x_2_2, x_2 in l %}{{ [x_2, x, x_2_2] }}{% endfor %}`
  expect with_y_as_x(`{% for x in l %}{% for x_2 in y %}{{ x + x_2 }}{% endfor %}{% endfor %}`)
    == `{% for x_2 in l %}{% for x_2_2 in x %}{{ x_2 + x_2_2 }}{% endfor %}{% endfor %}`
}

test "a key is renamed too, and a variable that hides nothing isn't" {
  expect with_y_as_x(`{% for x, v in l %}{{ x + y }}{% endfor %}`)
    == `{% for x_2, v in l %}{{ x_2 + x }}{% endfor %}`
  expect with_y_as_x(`{% for x in y %}{{ x }}{% endfor %}`) == `{% for x in x %}{{ x }}{% endfor %}`
}

test "a mistake in a loop's body waits to see whether there are any passes" {
  first = left(`{% for x in xs %}{{ shop.typo }}{% endfor %}`, `{"shop": {}}`)
  expect render(first, `{"xs": []}`) == ""
  expect render(first, `{"xs": [1]}`) fails :cant_fill(_)
}

test "an item that fails matters only if it's used" {
  expect render(`{% for x in [fail("no")] %}-{% endfor %}`, `{}`) == "-"
  expect fill(`{% for x in [fail("no")] %}{{ x }}{% endfor %}`, `{}`) fails :cant_fill(_)
}

test "only a list or a record can be looped over" {
  expect complaint(listing, `{"xs": null}`) == "line 1, column 16: can't loop over null"
  expect complaint(`{% for x in fail("no") %}{% endfor %}`) == "line 1, column 13: no"
}

test "a badly written loop is refused" {
  heading = each("for", "for x", "for x xs", "for x, x in xs", "for not in xs", "for x, in xs")
  expect fill(`{% ` + heading + ` %}{% endfor %}`, `{}`) fails :bad_template(_)
  expect complaint(`{% for x in xs %}{% endif %}`) == "line 1, column 18: expected `endfor`"
  expect complaint(`{% for x in xs %}`) == "line 1, column 1: this block has no `endfor`"
}

test "the deepest expressions that unrolling can build don't overflow the stack" {
  wrapped = "[".repeat(98) + "x" + "]".repeat(98)
  loops = (`{% for x in [` + wrapped + `] %}`).repeat(100)
  template = loops + `{{ x == x }}` + `{% endfor %}`.repeat(100)
  expect render(template, `{"x": 1}`) == "true"
  expect render(template, `{}`) fails :missing(["x"])
  expect fill(template, `{}`) fails :remainder_too_deep
}
