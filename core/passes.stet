// Works out which passes are made over a source that has been simplified.

import ./gaps { is_gap }
import ./meaning { World, datum_of, meaning }
import ./mistakes { hides_nothing, holds }
import ./names { mentions }
import ./output { Pass, passes_of }
import ./progress { is_finished }
import ./tree { Expr, Failure }
import ./value { Value }

// Returns the key and the item for each pass of a loop, or none if the passes aren't known yet. The
// items themselves needn't be known.
pub fn entries_of(source: Expr) -> List<(Value, Expr)>? fails Failure {
  // A loop is only unrolled, or refused, if no later value could change its passes.
  claim every later: World {
    passes = passes_of(meaning(source, later))
    if fails {
      passes is none
    } else if result is some(entries) {
      passes is some(all) and identical(all, passes_in(entries, later))
    } else {
      true
    }
  }

  claim if succeeds and is_finished(source) and not is_gap(source) {
    result is some(entries) and every entry in entries { is_finished(entry.1) }
  }

  claim if succeeds and result is some(entries) {
    every entry in entries {
      every name: Text {
        if mentions(entry.1, name) { mentions(source, name) }
      }
    }
  }

  claim if fails Failure(failure) {
    failure is :found(_) or holds(source, failure)
  } else if succeeds and result is some(entries) {
    every entry in entries { hides_nothing(entry.1, [source]) }
  }

  match source.bare() {
    :known(:list(items, _)) => numbered(items.map(item => Expr.known(item)))
    :list(items) => numbered(items)
    :known(:record(fields, _)) =>
      fields.map((name, field) => (Value.of_text(name), Expr.known(field)))
    :record(fields) => fields.map((name, field) => (Value.of_text(name), field))
    :known(other) => fail Failure.found("can't loop over {other.kind()}")
    :failure(failure) => fail failure
    else => none
  }
}

fn numbered(items: [Expr]) -> List<(Value, Expr)> {
  List.filled_by(items.size, at => (Value.of_int(at), items[at]))
}

pub spec fn passes_in(entries: [(Value, Expr)], later: World) -> [Pass] {
  entries.map(entry => Pass { key: datum_of(entry.0), item: meaning(entry.1, later) })
}
