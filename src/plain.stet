// Compiles a controller with no protection.
import ./assembler { Assembler, Label }
import ./encoding { value_limit }
import ./lowering { Backend, Place }
import ./machine_code { CellId, Opcode, Program }
import ./syntax { Controller, Operator, Relation }

type Compiler { out: Assembler, variables: List<CellId> }

pub fn compile(controller: Controller) -> Program {
  var out = Assembler()
  variables = controller.variables.map(each => out.new_register(each.name, each.initial))
  for index, sensor in controller.sensors {
    out.emit(:sense, variables[sensor.variable], out.constant(index))
  }

  var compiler = Compiler { out, variables }
  lowering.lower(edit compiler, controller.body)

  compiler.start_line(0)
  compiler.start_node()
  for index, variable in controller.outputs {
    compiler.out.emit(:send, u32(index), compiler.variables[variable])
  }

  compiler.out.emit(:commit)
  initial_outputs = controller.outputs.map(variable => controller.variables[variable].initial)
  compiler.out.finish(controller, :plain(initial_outputs), compiler.variables)
}

fn Compiler.cell(edit self, place: Place) -> CellId {
  match place {
    :number(value) => @out.constant(value)
    :variable(variable) => @variables[variable]
    :temporary(depth) => @out.temporary(depth)
  }
}

table opcode_for(operator: Operator) -> Opcode {
  :add       => :add
  :subtract  => :sub
  :multiply  => :mul
  :divide    => :div
  :remainder => :rem
}

Compiler is Backend {
  fn start_line(edit self, line: Int) { @out.line = line }
  fn start_node(edit self) { @out.start_node() }
  fn new_label(edit self) -> Label { @out.new_label() }
  fn place(edit self, label: Label) { @out.place(label) }
  fn jump(edit self, label: Label) { @out.emit(:jump, label) }

  fn assign(edit self, to: Place, from: Place) {
    (target, source) = (@cell(to), @cell(from))
    @out.emit(:move, target, source)
  }

  fn calculate(edit self, to: Place, operator: Operator, left: Place, right: Place) {
    (target, a, b) = (@cell(to), @cell(left), @cell(right))
    @out.emit(opcode_for(operator), target, a, b)
    if operator is not :remainder { @out.emit_with(:bound, 0, target, value_limit) }
    @out.end_operation(target)
  }

  fn jump_if(edit self, relation: Relation, left: Place, right: Place, label: Label) {
    (a, b) = (@cell(left), @cell(right))
    match relation {
      :equal => @out.emit(:jeq, label, a, b)
      :not_equal => @out.emit(:jne, label, a, b)
      :less => @out.emit(:jlt, label, a, b)
      :at_least => @out.emit(:jge, label, a, b)
      :greater => @out.emit(:jlt, label, b, a)
      :at_most => @out.emit(:jge, label, b, a)
    }
  }
}
