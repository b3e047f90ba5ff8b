// What a caller chooses about a trace.

// Which forms a trace writes for the nodes whose maps have opaque fields. An expression's are
// `trees`. A routine's are shared, and are rebuilt from their maps as an expression's are if it's
// `eager`, or else only where that's sure to help. If no form is wanted, it writes
// `only_operations`, since taps read those.
pub table Writing | is_shared: Bool {
  trees           | false
  eager           | true
  cautious        | true
  only_operations | false
}
