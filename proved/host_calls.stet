// A host's call doesn't depend on the program's interrupts, and its pushes keep to its own stack.
// The rules about one call's result are on Machine.call.
import ../core/cpu { Cpu }
import ../core/fault { Fault }
import ../core/stack { Stack }
import ../core/tally { Prices }
import ../machine { BadCall, Machine, Report, plain_state }
import ./plain { counts_of, state_of }
import ./runs

pub type Ending = returned(Report) | faulted(Fault) | failed(BadCall)

fn ending_of(
  edit called: Machine,
  target: u32,
  limit: Size,
  arguments: [u32; 4],
  prices: Prices,
  stack: Stack?,
) -> Ending {
  Ending.returned(called.call(target, limit, arguments, prices, stack)) catch failure {
    match failure {
      Fault(fault) => :faulted(fault)
      BadCall(bad) => :failed(bad)
    }
  }
}

// The two machines may differ in their pending lines, their running handlers and whether they have
// interrupts enabled. The call still ends the same way on both, and leaves the same work behind.
pub fn a_call_ignores_the_programs_interrupts(
  edit one: Machine,
  edit other: Machine,
  target: u32,
  limit: Size,
  arguments: [u32; 4],
  prices: Prices,
  stack: Stack?,
) -> (Ending, Ending) {
  proved require plain_state(one).cpu
    == Cpu { ..plain_state(other).cpu, interrupts: plain_state(one).cpu.interrupts }
  proved require one.tally() == other.tally()

  claim result.0 == result.1
  claim one.memory() == other.memory() and counts_of(one.tally()) == counts_of(other.tally())

  (
    ending_of(edit one, target, limit, arguments, prices, stack),
    ending_of(edit other, target, limit, arguments, prices, stack),
  )
}

// If a call has its own stack, any other byte only changes if an ordinary store writes to it.
pub fn no_push_leaves_a_calls_stack(
  edit called: Machine,
  target: u32,
  limit: Size,
  arguments: [u32; 4],
  prices: Prices,
  stack: Stack,
  address: Int,
) {
  proved require not stack.has(address)

  spec before = plain_state(old called).cpu

  claim called.memory().get(address) == before.memory.bytes.get(address)
    or (plain.at_routine(before, target, arguments, stack) returns start
      and runs.stores_to(address, state_of(start, :running), limit))

  proof {
    if plain.at_routine(before, target, arguments, stack) returns start {
      runs.only_stores_write_outside_the_stack(address, state_of(start, :running), limit)
    }
  }

  _ = ending_of(edit called, target, limit, arguments, prices, stack)
}
