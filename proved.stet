// The rules that take several calls to state. This file is only here for its proofs.
import ./assembler/module { Module }
import ./core/alu
import ./core/cpu { Cpu, Flow }
import ./core/fault { Fault, Problem }
import ./core/flags { saved_flags_come_back_whole }
import ./core/header { Line }
import ./core/isa { Isa, Target }
import ./core/op { Op }
import ./core/registers { ByteRegister, Register }
import ./core/stack { Stack }
import ./core/tally { Cause, Prices }
import ./machine { BadCall, Machine, Report, plain_state }
import ./plain { counts_of, state_of }
import ./runs
import ./sets/decoder { decode }
import ./sets/word_set

spec fn signed(value: u32) -> Int {
  if value < 0x8000_0000 { value } else { value - 0x1_0000_0000 }
}

pub proof fn a_comparison_means_the_same_to_both_sets(left: u32, right: u32, tester: Isa) {
  spec flags = alu.subtract(left, right, false).flags

  claim flags.meet(:equal, tester) == (left == right)
  claim flags.meet(:not_equal, tester) == (left != right)
  claim flags.meet(:below, tester) == (left < right)
  claim flags.meet(:below_or_equal, tester) == (left <= right)
  claim flags.meet(:above, tester) == (left > right)
  claim flags.meet(:above_or_equal, tester) == (left >= right)
  claim flags.meet(:less, tester) == (signed(left) < signed(right))
  claim flags.meet(:less_or_equal, tester) == (signed(left) <= signed(right))
  claim flags.meet(:greater, tester) == (signed(left) > signed(right))
  claim flags.meet(:greater_or_equal, tester) == (signed(left) >= signed(right))
}

// The core's comparisons and jumps really use those flags, wherever the code goes in between. If
// an interrupt is due, it's taken before the jump, and `handler` is any state at all, in either
// set, that's about to exit from it.
pub fn a_jump_acts_on_the_last_comparison(
  take state: Cpu,
  compare: Op,
  between: Op,
  take handler: Cpu,
  exit: Op,
  jump: Op,
) -> Bool {
  require compare.action is :compare or (compare.action is :subtract and compare.sets_flags)
  require exit.action is :exit_interrupt, jump.action is :jump
  proved require not may_change_flags(between)

  claim succeeds and result

  right = operand(state, compare)
  flags = alu.subtract(state.registers.get(compare.left), right, false).flags
  at_home = flags.meet(jump.condition, state.pc.isa)
  _ = state.execute(compare)
  prove state.flags == flags
  other_instructions_keep_the_flags(edit state, between) catch _ { return true }
  if state.interrupts.due() is some(line) {
    state.enter_interrupt(line) catch _ { return true }
    if handler.interrupts.frames != state.interrupts.frames { return true }
    _ = handler.execute(exit)
    state = handler
  }

  prove state.flags == flags
  (state.execute(jump) is :elsewhere) == at_home
}

// So any number of these can come between a comparison and its jump.
pub fn other_instructions_keep_the_flags(edit state: Cpu, op: Op) {
  claim may_change_flags(op) or state.flags == old state.flags

  _ = state.execute(op)
}

spec fn may_change_flags(op: Op) -> Bool {
  match op.action {
    :compare | :test_bits | :write_flags | :exit_interrupt => true
    :add | :add_with_carry | :subtract | :subtract_with_borrow | :multiply => op.sets_flags
    :bit_and | :bit_or | :bit_xor | :shift_left | :shift_right | :shift_right_signed =>
      op.sets_flags
    else => false
  }
}

// One set can begin a long sum or difference, and the other can finish it.
pub proof fn no_carry_is_lost_or_invented(left: u32, right: u32, extra: Bool, reader: Isa) {
  claim alu.add(left, right, extra).flags.carry(reader) == (left + right + Int(extra) > 0xffff_ffff)
  claim alu.subtract(left, right, extra).flags.borrow(reader) == (left < right + Int(extra))
}

// The core's instructions really use that carry. `finisher` is any state at all, in either set,
// that has the flags which the low words left.
pub fn either_set_can_finish_a_long_sum_or_difference(
  take starter: Cpu,
  low: Op,
  take finisher: Cpu,
  high: Op,
) -> Bool {
  require low.sets_flags
  require (low.action, high.action) is (:add, :add_with_carry) | (:subtract, :subtract_with_borrow)

  claim succeeds and result

  left = long(finisher.registers.get(high.left), starter.registers.get(low.left))
  right = long(operand(finisher, high), operand(starter, low))
  _ = starter.execute(low)
  if finisher.flags != starter.flags { return true }
  _ = finisher.execute(high)
  long(finisher.registers.get(high.to), starter.registers.get(low.to))
    == if low.action is :add { left +% right } else { left -% right }
}

fn long(high: u32, low: u32) -> u64 { u64(high) * 0x1_0000_0000 + low }

// `restorer` is any state at all, in the same set, that writes back the status word that was read.
pub fn a_set_gets_back_the_flags_that_it_saved(
  take saver: Cpu,
  save: Op,
  take restorer: Cpu,
  restore: Op,
) -> Bool {
  require save.action is :read_flags, restore.action is :write_flags
  require restorer.pc.isa == saver.pc.isa

  claim succeeds and result

  (flags, set) = (saver.flags, saver.pc.isa)
  _ = saver.execute(save)
  proof saved_flags_come_back_whole(flags, set)
  if operand(restorer, restore) != saver.registers.get(save.to) { return true }
  _ = restorer.execute(restore)
  restorer.flags == flags
}

// ISA.md's reading of a target: bit 31 is the set, and the rest is the address.
spec fn is_at(pc: Target, target: Int) -> Bool {
  target == pc.address + Int(pc.isa is :word) * 0x8000_0000
}

// The target that ISA.md gives the bytes at pc, if they're a jump or a call.
spec fn written_target(state: Cpu) -> Int? {
  (memory, address) = (state.memory.bytes, state.pc.address)
  match state.pc.isa {
    :byte => match try memory.get(address) {
      0x04 | 0x40..=0x4e => try memory.le32(address + 1)
      0x20..=0x2f => state.registers.get(ByteRegister.all[memory[address] % 8].register)
      else => none
    }
    :word => {
      word = try memory.le32(address)
      distance = word % 0x40_0000 - (word & 0x40_0000)
      match word >> 24 {
        0x22 | 0x23 => state.registers.get(word_set.view[(word >> 20) % 16])
        0x80..=0x8f => (0x8000_0000 + address + distance) % 0x8000_0000 + (word & 0x80_0000) * 0x100
        else => none
      }
    }
  }
}

// The decoders find every jump and call, and nothing else, and give each its target.
pub proof fn a_branch_is_decoded_with_its_target(state: Cpu, op: Op) {
  require decode(state.memory.bytes, state.pc) returns op

  claim written_target(state)
      == if op.action is :jump | :call { some(Int(operand(state, op))) } else { none } by {
    cases state.pc.isa  // Taking the decoders one at a time spares the prover its longer search.
  }
}

// A call, or a jump that's taken, arrives at that target. A return goes to the one that it pops,
// which may be the host's. Apart from an exit and a halt, all else goes on to the next instruction,
// in the same set.
pub fn control_arrives_at_its_target(edit state: Cpu, op: Op) -> Flow {
  spec before = old state
  spec is_to_host = op.action is :return_from_call
    and before.host_call?.return_at == before.registers.get(:sp)
    and top_of_stack(before) == 0xffff_ffff

  claim is_to_host == (succeeds and result is :returned)
  claim if is_to_host { state.tally == before.tally }
  claim if succeeds and not is_to_host {
    match op.action {
      :call => is_at(state.pc, operand(before, op))
      :jump if before.flags.meet(op.condition, before.pc.isa) =>
        is_at(state.pc, operand(before, op))
      :return_from_call => top_of_stack(before) is some(target) and is_at(state.pc, target)
      :exit_interrupt => before.interrupts.frames.last()?.resume == state.pc
      :halt => state.pc == before.pc
      else => state.pc == Target { isa: before.pc.isa, address: op.next }
    }
  }

  state.execute(op)
}

// The byte decoder says the same in its own claims. Here it doesn't slow the run loop's proofs.
pub fn word_code_is_only_refused_with_cause(state: Cpu) {
  require state.pc.isa is :word

  claim succeeds
    == (state.pc.address % 4 == 0
      and state.memory.bytes.le32(state.pc.address) is some(word)
      and is_word_opcode(word >> 24))

  _ = decode(state.memory.bytes, state.pc)
}

spec fn is_word_opcode(opcode: u32) -> Bool {
  opcode is 0x10..=0x16 | 0x20..=0x25 | 0x30..=0x33 | 0x38..=0x3a | 0x3c..=0x3f | 0x80..=0x8f
    or (opcode is 0x40..=0x7f and opcode % 16 <= 0xa)
}

// The other rules excuse an instruction that faults, so this one says when it may.
pub fn an_instruction_only_faults_with_cause(edit state: Cpu, op: Op) {
  spec expected = problem_with(old state, op)

  claim if fails problem { expected == problem } else { expected is none }

  _ = state.execute(op)
}

spec fn problem_with(state: Cpu, op: Op) -> Problem? {
  if op.action is :exit_interrupt and state.interrupts.frames.is_empty() {
    return :not_in_interrupt
  }

  sp = state.registers.get(:sp)
  (address, size) = match op.action {
    :load | :store => (state.registers.get(op.left) +% op.constant, 4)
    :load_byte | :load_lane | :store_lane => (state.registers.get(op.left) +% op.constant, 1)
    :push | :call => (sp -% 4, 4)
    :pop | :return_from_call => (sp, 4)
    else => return none
  }

  if op.action is :push | :call
      and state.host_call?.stack is some(stack)
      and not (stack.has(address) and stack.has(address + 3)) {
    return :outside_stack(address)
  }

  if address + size > state.memory.bytes.size { :outside_memory(address) } else { none }
}

// It only faults if the line has no handler.
pub fn an_interrupt_arrives_at_its_handler(edit state: Cpu, line: Line) {
  proved require state.interrupts.can_nest(line)

  spec handler = (old state).memory.bytes.le32(4 + 4 * line) else 0

  claim if handler == 0 { fails } else { succeeds and is_at(state.pc, handler) }

  state.enter_interrupt(line)
}

fn operand(state: Cpu, op: Op) -> u32 {
  if op.right is some(register) { state.registers.get(register) } else { op.constant }
}

// `callee` is any state at all, in either set, whose stack has the pushed word on top. The
// call is decoded from the caller's memory, and its size is the one that ISA.md gives.
pub fn a_return_resumes_just_after_its_call(take caller: Cpu, take callee: Cpu, back: Op) -> Bool {
  require back.action is :return_from_call

  claim succeeds and result

  at = caller.pc
  call = decode(caller.memory.bytes, at) catch _ { return true }
  if call.action is not :call { return true }
  size = if at.isa is :word { 4 } else if caller.memory.bytes[at.address] == 0x04 { 5 } else { 1 }
  _ = caller.execute(call) catch _ { return true }
  spec after_call = Target { isa: at.isa, address: call.next }
  prove call.next == size + at.address
  prove top_of_stack(caller) == after_call.bits()
  proof isa.a_saved_target_keeps_its_isa(after_call)
  if top_of_stack(callee) != top_of_stack(caller) { return true }
  _ = callee.execute(back)
  callee.pc.isa == at.isa and callee.pc.address == size + at.address
}

fn top_of_stack(state: Cpu) -> u32? { state.memory.bytes.le32(state.registers.get(:sp)) }

// `handler` is any state at all, in either set, that's still in this interrupt.
pub fn an_exit_resumes_what_was_interrupted(
  take state: Cpu,
  line: Line,
  take handler: Cpu,
  exit: Op,
) -> Bool {
  require exit.action is :exit_interrupt
  proved require state.interrupts.can_nest(line)

  claim succeeds and result

  (pc, flags) = (state.pc, state.flags)
  state.enter_interrupt(line) catch _ { return true }
  if handler.interrupts.frames != state.interrupts.frames { return true }
  _ = handler.execute(exit)
  handler.pc == pc and handler.flags == flags and handler.interrupts.is_enabled
}

pub fn a_crossing_disturbs_nothing(edit state: Cpu, op: Op) {
  claim if state.pc.isa != old state.pc.isa {
    (op.action is :exit_interrupt or state.flags == old state.flags) and every register: Register {
      state.registers.get(register)
        == (old state.registers).get(register) + if register is :sp { stack_change(op) } else { 0 }
    }
  }

  _ = state.execute(op)
}

spec fn stack_change(op: Op) -> Int {
  match op.action {
    :call => -4
    :return_from_call => 4
    else => 0
  }
}

pub fn an_instruction_counts_its_crossing(edit state: Cpu, op: Op) {
  claim is_counted_once(old state, state, cause_of(op))
  claim state.tally.flag_translations - old state.tally.flag_translations
    == Int(needs_translation(old state, state, cause_of(op)))

  _ = state.execute(op)
}

pub fn an_interrupt_counts_its_crossing(edit state: Cpu, line: Line) {
  proved require state.interrupts.can_nest(line)

  claim is_counted_once(old state, state, :interrupt)
  claim state.tally.flag_translations - old state.tally.flag_translations
    == Int(needs_translation(old state, state, :interrupt))

  state.enter_interrupt(line)
}

// If the set changed, just the count for that direction and cause went up by one. If not, none did.
spec fn is_counted_once(before: Cpu, after: Cpu, actual: Cause?) -> Bool {
  has_crossed = after.pc.isa != before.pc.isa
  (not has_crossed or actual is not none) and every into: Isa {
    every cause: Cause {
      after.tally.crossings(into, cause) - before.tally.crossings(into, cause)
        == Int(has_crossed and into == after.pc.isa and actual == cause)
    }
  }
}

// The carry reads differently on the two sides, and the flags aren't just being restored.
spec fn needs_translation(before: Cpu, after: Cpu, cause: Cause?) -> Bool {
  cause != :interrupt_exit and before.flags.carry(before.pc.isa) != before.flags.carry(after.pc.isa)
}

// Counts that change in those ways add exactly the crossing's price to the cost, and nothing if the
// set stayed the same.
pub proof fn a_crossing_costs_its_price(before: Cpu, after: Cpu, cause: Cause?, prices: Prices) {
  spec is_translated = needs_translation(before, after, cause)
  spec price = match (before.pc.isa, after.pc.isa) {
    (:byte, :word) => prices.into_word
    (:word, :byte) => prices.into_byte
    else => 0
  }

  require is_counted_once(before, after, cause)
  require after.tally.flag_translations - before.tally.flag_translations == Int(is_translated)

  claim after.tally.crossing_cycles(prices) - before.tally.crossing_cycles(prices)
    == price + if is_translated { prices.flag_translation } else { 0 }
}

pub proof fn a_new_tally_costs_nothing(prices: Prices) {
  claim tally.empty().crossing_cycles(prices) == 0
}

spec fn cause_of(op: Op) -> Cause? {
  match op.action {
    :jump => :jump
    :call => :call
    :return_from_call => :return_from_call
    :exit_interrupt => :interrupt_exit
    else => none
  }
}

pub type Ending = returned(Report) | faulted(Fault) | failed(BadCall)

// The two machines may differ in their pending lines, their running handlers and whether they have
// interrupts enabled. The call still ends the same way on both, and leaves the same work behind.
pub fn a_call_ignores_the_programs_interrupts(
  edit one: Machine,
  edit other: Machine,
  target: u32,
  limit: Size,
  arguments: [u32; 4],
  prices: Prices,
  stack: Stack?,
) -> (Ending, Ending) {
  proved require plain_state(one).cpu
    == Cpu { ..plain_state(other).cpu, interrupts: plain_state(one).cpu.interrupts }
  proved require one.tally() == other.tally()

  claim result.0 == result.1
  claim one.memory() == other.memory() and counts_of(one.tally()) == counts_of(other.tally())

  (
    ending_of(edit one, target, limit, arguments, prices, stack),
    ending_of(edit other, target, limit, arguments, prices, stack),
  )
}

fn ending_of(
  edit called: Machine,
  target: u32,
  limit: Size,
  arguments: [u32; 4],
  prices: Prices,
  stack: Stack?,
) -> Ending {
  Ending.returned(called.call(target, limit, arguments, prices, stack)) catch failure {
    match failure {
      Fault(fault) => :faulted(fault)
      BadCall(bad) => :failed(bad)
    }
  }
}

// If a call has its own stack, any other byte only changes if an ordinary store writes to it.
pub fn no_push_leaves_a_calls_stack(
  edit called: Machine,
  target: u32,
  limit: Size,
  arguments: [u32; 4],
  prices: Prices,
  stack: Stack,
  address: Int,
) {
  proved require not stack.has(address)

  spec before = plain_state(old called).cpu

  claim called.memory().get(address) == before.memory.bytes.get(address)
    or (plain.at_routine(before, target, arguments, stack) returns start
      and runs.stores_to(address, state_of(start, :running), limit))

  proof {
    if plain.at_routine(before, target, arguments, stack) returns start {
      runs.only_stores_write_outside_the_stack(address, state_of(start, :running), limit)
    }
  }

  _ = ending_of(edit called, target, limit, arguments, prices, stack)
}

// It's the same module in every way, so it links to the same image and map.
pub fn a_saved_module_reads_back(saved: Module) -> Module {
  claim succeeds and identical(result, saved)

  proof maps_go_by_entries()
  Module.from_bytes(saved.to_bytes())
}
