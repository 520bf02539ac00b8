// A crossing disturbs no register, is counted once, and costs its price.
import ../core/cpu { Cpu }
import ../core/header { Line }
import ../core/isa { Isa }
import ../core/op { Op }
import ../core/registers { Register }
import ../core/tally { Cause, Prices }

spec fn stack_change(op: Op) -> Int {
  match op.action {
    :call => -4
    :return_from_call => 4
    else => 0
  }
}

pub fn a_crossing_disturbs_nothing(edit state: Cpu, op: Op) {
  claim if state.pc.isa != old state.pc.isa {
    (op.action is :exit_interrupt or state.flags == old state.flags) and every register: Register {
      state.registers.get(register)
        == (old state.registers).get(register) + if register is :sp { stack_change(op) } else { 0 }
    }
  }

  _ = state.execute(op)
}

spec fn cause_of(op: Op) -> Cause? {
  match op.action {
    :jump => :jump
    :call => :call
    :return_from_call => :return_from_call
    :exit_interrupt => :interrupt_exit
    else => none
  }
}

// If the set changed, just the count for that direction and cause went up by one. If not, none did.
spec fn is_counted_once(before: Cpu, after: Cpu, actual: Cause?) -> Bool {
  has_crossed = after.pc.isa != before.pc.isa
  (not has_crossed or actual is not none) and every into: Isa {
    every cause: Cause {
      after.tally.crossings(into, cause) - before.tally.crossings(into, cause)
        == Int(has_crossed and into == after.pc.isa and actual == cause)
    }
  }
}

// The carry reads differently on the two sides, and the flags aren't just being restored.
spec fn needs_translation(before: Cpu, after: Cpu, cause: Cause?) -> Bool {
  cause != :interrupt_exit and before.flags.carry(before.pc.isa) != before.flags.carry(after.pc.isa)
}

pub fn an_instruction_counts_its_crossing(edit state: Cpu, op: Op) {
  claim is_counted_once(old state, state, cause_of(op))
  claim state.tally.flag_translations - old state.tally.flag_translations
    == Int(needs_translation(old state, state, cause_of(op)))

  _ = state.execute(op)
}

pub fn an_interrupt_counts_its_crossing(edit state: Cpu, line: Line) {
  proved require state.interrupts.can_nest(line)

  claim is_counted_once(old state, state, :interrupt)
  claim state.tally.flag_translations - old state.tally.flag_translations
    == Int(needs_translation(old state, state, :interrupt))

  state.enter_interrupt(line)
}

// Counts that change in those ways add exactly the crossing's price to the cost, and nothing if the
// set stayed the same.
pub proof fn a_crossing_costs_its_price(before: Cpu, after: Cpu, cause: Cause?, prices: Prices) {
  spec is_translated = needs_translation(before, after, cause)
  spec price = match (before.pc.isa, after.pc.isa) {
    (:byte, :word) => prices.into_word
    (:word, :byte) => prices.into_byte
    else => 0
  }

  require is_counted_once(before, after, cause)
  require after.tally.flag_translations - before.tally.flag_translations == Int(is_translated)

  claim after.tally.crossing_cycles(prices) - before.tally.crossing_cycles(prices)
    == price + if is_translated { prices.flag_translation } else { 0 }
}

pub proof fn a_new_tally_costs_nothing(prices: Prices) {
  claim tally.empty().crossing_cycles(prices) == 0
}
