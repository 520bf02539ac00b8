// A comparison keeps its meaning when the other set tests its flags, and so does a carry.
import ../core/alu
import ../core/cpu { Cpu }
import ../core/flags { saved_flags_come_back_whole }
import ../core/isa { Isa }
import ../core/op { Op }
import ./terms { operand }

spec fn signed(value: u32) -> Int {
  if value < 0x8000_0000 { value } else { value - 0x1_0000_0000 }
}

pub proof fn a_comparison_means_the_same_to_both_sets(left: u32, right: u32, tester: Isa) {
  spec flags = alu.subtract(left, right, false).flags

  claim flags.meet(:equal, tester) == (left == right)
  claim flags.meet(:not_equal, tester) == (left != right)
  claim flags.meet(:below, tester) == (left < right)
  claim flags.meet(:below_or_equal, tester) == (left <= right)
  claim flags.meet(:above, tester) == (left > right)
  claim flags.meet(:above_or_equal, tester) == (left >= right)
  claim flags.meet(:less, tester) == (signed(left) < signed(right))
  claim flags.meet(:less_or_equal, tester) == (signed(left) <= signed(right))
  claim flags.meet(:greater, tester) == (signed(left) > signed(right))
  claim flags.meet(:greater_or_equal, tester) == (signed(left) >= signed(right))
}

spec fn may_change_flags(op: Op) -> Bool {
  match op.action {
    :compare | :test_bits | :write_flags | :exit_interrupt => true
    :add | :add_with_carry | :subtract | :subtract_with_borrow | :multiply => op.sets_flags
    :bit_and | :bit_or | :bit_xor | :shift_left | :shift_right | :shift_right_signed =>
      op.sets_flags
    else => false
  }
}

// So any number of these can come between a comparison and its jump.
pub fn other_instructions_keep_the_flags(edit state: Cpu, op: Op) {
  claim may_change_flags(op) or state.flags == old state.flags

  _ = state.execute(op)
}

// The core's comparisons and jumps really use those flags, wherever the code goes in between. If
// an interrupt is due, it's taken before the jump, and `handler` is any state at all, in either
// set, that's about to exit from it.
pub fn a_jump_acts_on_the_last_comparison(
  take state: Cpu,
  compare: Op,
  between: Op,
  take handler: Cpu,
  exit: Op,
  jump: Op,
) -> Bool {
  require compare.action is :compare or (compare.action is :subtract and compare.sets_flags)
  require exit.action is :exit_interrupt, jump.action is :jump
  proved require not may_change_flags(between)

  claim succeeds and result

  right = operand(state, compare)
  flags = alu.subtract(state.registers.get(compare.left), right, false).flags
  at_home = flags.meet(jump.condition, state.pc.isa)
  _ = state.execute(compare)
  prove state.flags == flags
  other_instructions_keep_the_flags(edit state, between) catch _ { return true }
  if state.interrupts.due() is some(line) {
    state.enter_interrupt(line) catch _ { return true }
    if handler.interrupts.frames != state.interrupts.frames { return true }
    _ = handler.execute(exit)
    state = handler
  }

  prove state.flags == flags
  (state.execute(jump) is :elsewhere) == at_home
}

// One set can begin a long sum or difference, and the other can finish it.
pub proof fn no_carry_is_lost_or_invented(left: u32, right: u32, extra: Bool, reader: Isa) {
  claim alu.add(left, right, extra).flags.carry(reader) == (left + right + Int(extra) > 0xffff_ffff)
  claim alu.subtract(left, right, extra).flags.borrow(reader) == (left < right + Int(extra))
}

fn long(high: u32, low: u32) -> u64 { u64(high) * 0x1_0000_0000 + low }

// The core's instructions really use that carry. `finisher` is any state at all, in either set,
// that has the flags which the low words left.
pub fn either_set_can_finish_a_long_sum_or_difference(
  take starter: Cpu,
  low: Op,
  take finisher: Cpu,
  high: Op,
) -> Bool {
  require low.sets_flags
  require (low.action, high.action) is (:add, :add_with_carry) | (:subtract, :subtract_with_borrow)

  claim succeeds and result

  left = long(finisher.registers.get(high.left), starter.registers.get(low.left))
  right = long(operand(finisher, high), operand(starter, low))
  _ = starter.execute(low)
  if finisher.flags != starter.flags { return true }
  _ = finisher.execute(high)
  long(finisher.registers.get(high.to), starter.registers.get(low.to))
    == if low.action is :add { left +% right } else { left -% right }
}

// `restorer` is any state at all, in the same set, that writes back the status word that was read.
pub fn a_set_gets_back_the_flags_that_it_saved(
  take saver: Cpu,
  save: Op,
  take restorer: Cpu,
  restore: Op,
) -> Bool {
  require save.action is :read_flags, restore.action is :write_flags
  require restorer.pc.isa == saver.pc.isa

  claim succeeds and result

  (flags, set) = (saver.flags, saver.pc.isa)
  _ = saver.execute(save)
  proof saved_flags_come_back_whole(flags, set)
  if operand(restorer, restore) != saver.registers.get(save.to) { return true }
  _ = restorer.execute(restore)
  restorer.flags == flags
}
