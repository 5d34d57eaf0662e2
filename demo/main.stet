// Fills a reminder in three stages: when the site is built, when a customer is chosen, and when the
// message is sent. It prints what remains after each one.

import json { Json }
import stagefill { Remainder }

const reminder: Str = embed "reminder.txt"

data Shop is Json { name: Text, motto: Text, has_club: Bool, club_points: Int }
data Customer is Json { name: Text, points: Int, saved: List<Text> }

fn one_value<T: Json>(name: Str, value: T) -> Text { json.object().put(name, value).finish() }

fn show(stage: Str, remainder: Remainder) {
  Console.print("== {stage}, it needs: {remainder.needs.join(", ")}\n{remainder.template}")
}

fn main() {
  shop = Shop { name: "Fern", motto: "Keep growing!", has_club: true, club_points: 500 }
  for_site = stagefill.fill(reminder, one_value("shop", shop))
  show("With the shop filled in", for_site)

  // This name looks like a blank, but it stays text.
  customer = Customer { name: `{{ ready }}`, points: 470, saved: ["Aloe", "Ivy"] }
  for_customer = stagefill.fill(for_site.template, one_value("customer", customer))
  show("With the customer filled in", for_customer)

  message = stagefill.render(for_customer.template, `{"ready": ["Basil"]}`)
  Console.print("== The message\n{message}")
}
