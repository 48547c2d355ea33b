// Aliases, with which the audit can follow an expression one operation at a time.
//
// Multiplied out, `(t - 1700000000) * 10` has numbers that don't fit in a word, though a ride's
// never get that large. An alias is a new unknown that stands for one operation's result, so the
// next operation starts afresh, as if it were a statement of its own.
//
// Both sides pass each result through `aliased`, and equal values get the same alias, so the
// two can still be compared. The source's side then assumes that the alias is legal. The machine's
// side finds the results by the layout, which needn't be trusted: an alias never changes a word, so
// a wrong layout can only make the audit unclear.
part of audit

// How a stretch writes down the result of each of the source's operations.
type Notation = multiplied_out | aliased

// Aliases come second, because each leaves a fact, so some very long expressions only pass without
// them.
fn Auditor.follow_in_either_notation(edit self, start: Stretch, id: NodeId, route: Route) -> Int {
  @follow(Stretch { ..start, notation: :multiplied_out }, id, route) catch :unclear {
    @follow(Stretch { ..start, notation: :aliased }, id, route)
  }
}

// Returns the same word in terms of an alias, or none if this stretch doesn't use them. The word
// holds a result times `scale`, plus any signature.
fn Stretch.aliased(edit self, word: Form, scale: Int) -> Form? {
  claim if succeeds and @algebra.atoms_hold() and result is some(same) {
    @value(same) == @value(word)
  }

  if @notation is :multiplied_out { return none }
  if scale == 1 { return @algebra.alias(word) }
  value = @algebra.quotient(word, number(scale))
  word.plus(@algebra.alias(value).minus(value), scale)
}
