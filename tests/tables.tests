// Tries large tables that are written in the template, with an entry that comes from a value.

import stagefill { fill, render }
import ./helpers { left }

const table_source: Text =
  "\{{List.filled_by(200, at => "\"k{at}\": {at}").join(", ")}, \"other\": shop.rate}"

const passes: Text = "\"ps\": [{"0, ".repeat(49)}0]"

test "a named table is written once, whenever its entry is given" {
  template =
    "\{% for t in [{table_source}] %}" + `{% for p in ps %}{{ t[zone] }}{% endfor %}{% endfor %}`
  (early, needs) = each((`"shop": {"rate": 1}, `, "zone"), ("", "shop zone"))
  rest = fill(template, "\{{early}{passes}}")
  expect rest.template.count("k199") == 1 and rest.needs.join(" ") == needs
  expect render(rest.template, `{"shop": {"rate": 1}, "zone": "k1"}`) == "1".repeat(50)
}

test "so is a table that's written inside the loop" {
  template = "\{% for p in ps %}\{\{ {table_source}[zone] }}\{% endfor %}"
  rest = left(template, "\{{each(`"shop": {"rate": 1}, `, "")}{passes}}")
  expect rest.count("k199") == 1
  expect render(rest, `{"shop": {"rate": 1}, "zone": "k1"}`) == "1".repeat(50)
}

test "tables that are put together in a loop are the same only if they're written alike" {
  template =
    "\{% for p in ps %}\{\{ {table_source.replace("shop.rate", "p")}[zone] }};\{% endfor %}"
  rest = left(template, `{"ps": [1, 1.0, "1", 1, 1.0]}`)
  expect rest.count("k199") == 3
  expect render(rest, `{"zone": "other"}`) == "1;1.0;1;1;1.0;"
}

test "a table that uses a variable stays where that variable is" {
  use = "\{\{ {table_source}[zone] }}"
  template = each(
    "{use}{use}\{% for shop in shops %}{use}{use}\{% endfor %}",
    "{use}{use}\{\{ sum({table_source}[zone] * 11 for shop in shops) }}",
  )
  expect render(left(template), `{"shop": {"rate": 1}, "shops": [{"rate": 2}], "zone": "other"}`)
    == "1122"
}

test "so does one whose variable isn't also a name outside the loop" {
  use = "\{\{ [{"0, ".repeat(60)}s.rate][at] }}"
  rest = fill("\{% for s in shops %}{use}{use}\{% endfor %}", `{}`)
  expect rest.needs == ["shops", "at"]
  expect render(rest.template, `{"at": 60, "shops": [{"rate": 2}, {"rate": 3}]}`) == "2233"
}
