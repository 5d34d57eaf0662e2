// This folder keeps a remainder from repeating what's long or slow. Unrolling a loop would write
// such a thing at each use, so it goes in a loop or a sum of one pass instead, and each use becomes
// that variable. There are two mechanisms, since they know a repeat by different means, and can't
// put it in the same place:
//
// - Binding, in bindings.stet, is for what a variable stood for, such as a total. It may be slow,
//   and may use the variables around it, so it has to stay where its pass was. Comparing such
//   expressions could take exponential time, so the stage labels them as it unrolls (labels.stet).
// - Sharing, in share.stet, is for any large value or table that's still repeated after that. It's
//   known by its text, its origin or its spelling, so it needs no label. It's quick to work out and
//   uses no variable, so one loop around the whole remainder holds them all.
//
// Both judge size by sizes.stet, look for repeats with survey.stet, and change the tree with
// rewrite.stet. This file says how the printer combines them.

import ../depth { is_block_within, max_nesting }
import ../progress { is_plain }
import ../tree { Node }
import ./bindings { Binding, has_labels }
import ./share { share_repeats }

// Binding and sharing each take levels, so a block that's near a limit on nesting has to go
// without. These are in order of preference. Binding is given up last, since copies of labeled
// expressions can multiply with each level.
pub table Layout   | binding: Binding? | is_shared: Bool {
  usual            | :repeated         | true
  shallow          | :used             | true
  unshared         | :repeated         | false
  shallow_unshared | :used             | false
  unbound          | none              | true
  as_it_is         | none              | false
}

// Returns the layouts to try, in order.
pub fn layouts_for(block: [Node]) -> List<Layout> {
  claim if is_plain(block) { result == [:unbound, :as_it_is] }

  if has_labels(block) { Layout.all } else { [:unbound, :as_it_is] }
}

// Returns a block that gives the same text, or none if this one needs no change.
pub fn Layout.apply(self, block: [Node]) -> List<Node>? fails TooDeep {
  claim if is_plain(block) and @binding is none { succeeds and result is none }

  binding = @binding else return @share(block)
  bound = binding.of_block(block)
  if not is_block_within(bound, max_nesting) { fail TooDeep {} }
  @share(bound) else bound
}

fn Layout.share(self, block: [Node]) -> List<Node>? fails TooDeep {
  claim if is_plain(block) { succeeds and result is none }

  if @is_shared { share_repeats(block) } else { none }
}
