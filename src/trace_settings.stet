// What a caller chooses about a trace.

import ./signal { Signal }

// Which forms a trace writes for the nodes whose maps have opaque fields. An expression's are
// `trees`. A routine's are shared, and are rebuilt from their maps as an expression's are if it's
// `eager`, or else only where that's sure to help. If no form is wanted, it writes
// `only_operations`, since taps read those.
pub table Writing | is_shared: Bool {
  trees           | false
  eager           | true
  cautious        | true
  only_operations | false
}

// If sums are `limited`, an `^` of more than `most_terms_followed` terms, with an opaque operation
// among them, is an opaque operation itself. Nothing cancels through that, so a verdict needs them
// `unlimited`.
pub type Sums = limited | unlimited

// Each round of a cipher multiplies the terms of its bits, so following them all would take minutes
// and many gigabytes. README.md gives this limit.
const most_terms_followed = 256

// Passes on what an operator makes of two signals, unless that's over the limit.
pub fn Sums.within_limit(self, take signal: Signal?) -> Signal? {
  claim result is none or result == old signal
  claim old signal is not some(sum) or not sum.reads_words() or result is not none

  sum = try take signal
  is_over = self is :limited and sum.taps.size > most_terms_followed and not sum.has_only_words()
  if is_over { none } else { sum }
}
