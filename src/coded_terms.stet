// The terms that coded.stet's claims use. They're about the assembler's rehearsal.
part of coded

// It's running, and the flow and the scratch each have a register of their own.
spec fn Compiler.is_running(self) -> Bool {
  @out.progress == :running
    and @out.is_register(@flow)
    and @out.is_register(@a)
    and @out.is_register(@b)
    and @out.is_register(@c)
    and @a != @b
    and @a != @c
    and @b != @c
    and @flow != @a
    and @flow != @b
    and @flow != @c
}

spec fn Compiler.has_run_from(self, was: Compiler, changed: [CellId]) -> Bool {
  @is_running() and @out.keeps(was.out, changed)
}

// All that has happened is that a register was given this word, if it fits.
spec fn Compiler.has_written(self, was: Compiler, cell: CellId, word: Int) -> Bool {
  if was.out.progress != :running { return @has_passed_over(was) }

  if not @out.keeps(was.out, [cell]) { return false }
  if not was.out.is_register(cell) { return true }
  if fits(word) {
    @out.progress == :running and @out.word(cell) == word
  } else {
    @out.progress == :trapped
  }
}

spec fn Compiler.flow_error(self) -> Int { @out.word(@flow) - (@expected_flow else 0) }

spec fn Compiler.is_on_track(self) -> Bool { @is_running() and @flow_error() == 0 }

spec fn Compiler.is_operand(self, word: Word) -> Bool {
  cell = word.cell
  @out.has_cell(cell) and cell != @flow and cell != @a and cell != @b and cell != @c
}

spec fn Compiler.value(self, word: Word) -> Int { @out.word(word.cell).floor_div(multiplier) }

spec fn Compiler.holds(self, word: Word, value: Int) -> Bool {
  @out.word(word.cell) == multiplier * value + word.signature
}

spec fn Compiler.is_sound(self, word: Word) -> Bool {
  @is_operand(word) and @holds(word, @value(word)) and is_legal(@value(word))
}

// The result's cell may be either operand's.
spec fn Compiler.can_operate(self, to: Word, x: Word, y: Word) -> Bool {
  @is_on_track() and @is_sound(x) and @is_sound(y) and @is_operand(to) and @out.is_register(to.cell)
}

spec fn Compiler.can_compare(self, x: Word, y: Word, label: Label) -> Bool {
  @is_running()
    and @is_operand(x)
    and @is_operand(y)
    and @out.has_label(label)
    and label < @label_flows.size
}

// How far the flow is from what's expected, whether the rehearsal has jumped to the label or
// stayed.
spec fn Compiler.flow_error_by(self, label: Label) -> Int? {
  if @out.progress == :jumping_to(label) {
    return @out.word(@flow) - (@label_flows.get(label) else 0)
  }

  if @is_running() { @flow_error() } else { none }
}

spec fn Compiler.carries_error_from(self, was: Compiler, label: Label) -> Bool {
  if @out.progress == :trapped {
    was.flow_error() != 0
  } else {
    @flow_error_by(label) == was.flow_error()
  }
}

spec fn Compiler.has_decided(self, jumps: Bool, label: Label) -> Bool {
  @flow_error_by(label) == 0 and (@out.progress == :jumping_to(label)) == jumps
}

spec fn Compiler.shows_damage(self, label: Label) -> Bool {
  @out.progress == :trapped or (@flow_error_by(label) is some(error) and error != 0)
}

// The flow is wrong, or the words' errors don't cancel in their difference.
spec fn Compiler.is_damaged(self, x: Word, y: Word) -> Bool {
  difference = (@out.word(x.cell) - x.signature) - (@out.word(y.cell) - y.signature)
  @flow_error() != 0 or difference % multiplier != 0
}

spec fn Compiler.has_passed_over(self, was: Compiler) -> Bool {
  @out.progress == was.out.progress and @out.keeps(was.out, [])
}
