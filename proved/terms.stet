// What the claims of several subjects call the same thing.
import ../core/cpu { Cpu }
import ../core/op { Op }

internal fn operand(state: Cpu, op: Op) -> u32 {
  if op.right is some(register) { state.registers.get(register) } else { op.constant }
}
