// Tries large values that a remainder needs in many tags.

import json
import stagefill { render }
import ./helpers { left }

test "a price list isn't repeated for each product while the tier is unknown" {
  products = List.filled_by(300, at => "product_{at}")
  prices = Map.of_pairs([("gold", Map.of(products, product => (product, 5)))])
  site = json.object().put("products", products).put("prices", prices).finish()

  remainder = left(`{% for p in products %}{{ prices[tier][p] }}{% endfor %}`, site)
  expect render(remainder, `{"tier": "gold"}`) == "5".repeat(300)
  expect remainder.size < 2 * site.size
}
