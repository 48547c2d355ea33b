// The terms that audit.stet's claims use. They're about the algebra's world, which may be any.
part of audit

// The world has legal inputs, gives each atom its value, and met all the earlier assumptions.
spec fn Stretch.is_real_since(self, was: Stretch) -> Bool {
  (every input in @algebra.world.inputs { is_legal(input) })
    and @algebra.atoms_hold()
    and was.algebra.facts_hold()
}

spec fn Stretch.value(self, form: Form) -> Int { @algebra.value(form) }

// What the audit takes a cell to hold.
spec fn Auditor.word(self, stretch: Stretch, cell: CellId) -> Int {
  if stretch.written.get(cell) is some(form) { return stretch.value(form) }
  if @variable_in.get(cell) is some(variable) {
    return @encoded(variable, stretch.algebra.world.input(variable))
  }

  if cell == @program.layout.flow { stretch.flow } else { @program.cells.get(cell) else 0 }
}

spec fn Auditor.encoded(self, variable: Size, value: Int) -> Int {
  (@offsets.get(variable) else 0) + @scale * value
}

// The variable's register holds the word for the value that the source has left in it.
spec fn Auditor.agrees_on(self, stretch: Stretch, variable: Size) -> Bool {
  value = if stretch.assigned.get(variable) is some(form) {
    stretch.value(form)
  } else {
    stretch.algebra.world.input(variable)
  }

  @program.layout.variables.get(variable) is some(cell)
    and @word(stretch, cell) == @encoded(variable, value)
}
