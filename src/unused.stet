// Finds the input bits that a result never reads, by following its taps back to the words.

import ./expr { Expr, bit_range }
import ./form { Form }
import ./meaning { is_well_formed }
import ./tracer { Operation }
import ./wiring { Wiring }

pub data UnusedBits { word: Text, low: Int, width: Int }

pub UnusedBits is Shown {
  fn text(self) -> Text { @word + bit_range(@low, @width) }
}

// The bits from `low` up to, but not including, `high`.
data Span { low: Int, high: Int }

// Which bits of each word and opaque operation are read. The spans may overlap.
type Reads = Map<Form, List<Span>>

// `words` has the width of each word in the expression.
pub fn find(expr: Expr, words: Map<Text, Int>) -> List<UnusedBits> {
  proved require is_well_formed(expr)

  var operations = List<Operation>(), reads = Reads()
  note_reads(tracer.trace_noting(expr, edit operations).wiring, edit reads)

  // In this order, an operation comes after all those that read it.
  for operation in reverse operations {
    spans = merged(reads.swap_remove(operation.form) else continue)
    for operand in operation.operands {
      if operation.form.expr is :bitwise(_, _, _) {
        for span in spans {
          note_reads(operand.sliced(span.low, span.high - span.low), edit reads)
        }
      } else {
        note_reads(operand, edit reads)
      }
    }
  }

  var unused = List<UnusedBits>()
  for word, width in words {
    var low = 0
    for span in merged(reads.swap_remove(Form.word(word, width)) else []) {
      if low < span.low { unused.push(UnusedBits { word, low, width: span.low - low }) }
      low = span.high
    }

    if low < width { unused.push(UnusedBits { word, low, width: width - low }) }
  }

  unused
}

fn note_reads(wiring: Wiring, edit reads: Reads) {
  for run in wiring.runs {
    for tap in run.signal.taps {
      span = Span { low: tap.index_at(run.low), high: tap.index_at(run.high - 1) + 1 }
      reads.get_or_insert(tap.source.value, []).push(span)
    }
  }
}

// Sorts the spans, and joins those that touch.
fn merged(take spans: List<Span>) -> List<Span> {
  var joined = List<Span>()
  for span in spans.sorted_by(span => span.low) {
    if edit joined.last() is some(last) and span.low <= last.high {
      last.high = max(last.high, span.high)
    } else {
      joined.push(span)
    }
  }

  joined
}
