// Feeds the core its interrupts and its blocks, and proves that each amounts to plain steps.
import ./core/cpu { Cpu, Flow }
import ./core/fault { Fault }
import ./core/op { Op }
import ./core/tally { count_instructions }
import ./proved/plain { Status, instructions, state_of }
import ./sets/block_cache { BlockCache, are_current, code_stays_current, place_of }
import ./sets/decoder { decode }

// Why a run ended. A halt or a fault leaves pc at that instruction, and `returned` is to the host.
pub type Ending = reached_limit | halted | returned | faulted(Fault)

// Runs until the program stops, or has completed `limit` instructions. Run bench/main.stet if you
// change this loop, since even inlining it has slowed word code by nearly a tenth.
pub fn run_blocks(edit cpu: Cpu, edit cache: BlockCache, limit: Size) -> Ending {
  proved require cache.agrees_with(cpu.memory)

  spec whole = plain.run(state_of(old cpu, :running), limit)

  claim cache.agrees_with(cpu.memory)
  claim whole == state_of(cpu, status_at(result))
  claim if result is :faulted(fault) { fault.at == cpu.pc }

  var left = limit
  while left > 0 {
    // The plain steps that are left lead to the same end.
    invariant whole == plain.run(state_of(cpu, :running), left)
    decreases left

    (count, flow) = run_block(edit cpu, edit cache, left) catch problem {
      return :faulted(Fault { at: cpu.pc, problem })
    }

    if flow is :halted | :returned { return ending_after(flow) }
    left -= count
  }

  :reached_limit
}

// How a run ends, if this is what its last instruction led to.
table ending_after(flow: Flow) -> Ending {
  :halted                           => :halted
  :returned                         => :returned
  :onward or :refetch or :elsewhere => :reached_limit
}

inline fn run_block(edit cpu: Cpu, edit cache: BlockCache, limit: Size) -> (Size, Flow) {
  require limit > 0
  proved require cache.agrees_with(cpu.memory)

  spec whole = plain.run(state_of(old cpu, :running), limit)

  claim cache.agrees_with(cpu.memory)
  claim if succeeds { result.0 <= limit and (result.0 > 0 or result.1 is :halted) }
  claim if succeeds {
    whole == plain.run(state_of(cpu, status_after(result.1)), limit - result.0)
  }

  claim if fails problem { whole == state_of(cpu, :faulted(problem)) }

  enter_due_interrupt(edit cpu)
  spec entered = state_of(cpu, :running)
  prove whole == plain.run(entered, limit)
  proof plain.a_step_with_nothing_due(entered)
  block = cache.fetch(edit cpu.memory, cpu.pc)
  execute_block(edit cpu, cache.ops[block.first..block.end], limit)
}

// This is the first half of a plain step, after which no other interrupt is due.
inline fn enter_due_interrupt(edit cpu: Cpu) {
  spec stepped = plain.step(state_of(old cpu, :running))

  claim cpu.memory == old cpu.memory
  claim if succeeds {
    cpu.interrupts.due() is none and stepped == plain.step(state_of(cpu, :running))
  }

  claim if fails problem { stepped == state_of(cpu, :faulted(problem)) }

  spec before = state_of(cpu, :running)
  if cpu.interrupts.due() is some(line) { cpu.enter_interrupt(line) }
  prove before.followed_by(plain.after_due_interrupt(before.cpu)) == state_of(cpu, :running)
  proof plain.a_step_with_nothing_due(state_of(cpu, :running))
}

// Executes consecutive instructions for as long as control goes onward. Returns how many were
// completed, and what comes next.
inline fn execute_block(edit cpu: Cpu, block: [Op], limit: Size) -> (Size, Flow) {
  require limit > 0, block.size > 0
  proved require are_current(cpu.memory, cpu.pc, block)
  proved require not cpu.memory.has_code_changed, cpu.interrupts.due() is none

  spec start = old cpu
  spec whole = plain.run(state_of(start, :running), limit)

  claim cpu.memory.keeps_code_of(start.memory)
  claim if succeeds { result.0 <= limit and (result.0 > 0 or result.1 is :halted) }
  claim if succeeds {
    whole == plain.run(state_of(cpu, status_after(result.1)), limit - result.0)
  }

  claim if fails problem { whole == state_of(cpu, :faulted(problem)) }

  isa = cpu.pc.isa
  ops = block.first_items(limit)
  for done, op in ops {
    // No store has touched the block, and no interrupt has come due.
    invariant cpu.memory.keeps_code_of(start.memory) and not cpu.memory.has_code_changed
    invariant cpu.pc == place_of(start.pc, block, done) and cpu.interrupts.due() is none
    invariant whole
      == plain.run(state_of(cpu, :running).adding(instructions(isa, done)), limit - done)

    proof code_stays_current(start.memory, cpu.memory, start.pc, block)

    // So this instruction is the one that a plain step would decode.
    prove decode(cpu.memory.bytes, cpu.pc) returns op
    spec here = state_of(cpu, :running).adding(instructions(isa, done))
    proof plain.a_step_with_nothing_due(here)
    prove whole == plain.run(plain.step(here), limit - done - 1)
    flow = execute_current(edit cpu, op) catch problem {
      prove plain.step(here) == state_of(cpu, :faulted(problem)).adding(instructions(isa, done))
      count_instructions(edit cpu.tally, isa, done)
      prove plain.step(here) == state_of(cpu, :faulted(problem))
      fail problem
    }

    prove plain.step(here) == state_of(cpu, status_after(flow))
      .adding(instructions(isa, done + Int(flow is not :halted)))

    if flow is :onward { continue }
    count = if flow is :halted { done } else { done + 1 }
    count_instructions(edit cpu.tally, isa, count)
    prove plain.step(here) == state_of(cpu, status_after(flow))
    return (count, flow)
  }

  count_instructions(edit cpu.tally, isa, ops.size)
  (ops.size, :onward)
}

// This is one plain step, apart from counting the instruction.
inline fn execute_current(edit cpu: Cpu, op: Op) -> Flow {
  proved require decode(cpu.memory.bytes, cpu.pc) returns op

  spec before = state_of(old cpu, :running)
  spec stepped = before.followed_by(plain.after_instruction(before.cpu))

  claim if succeeds {
    stepped == state_of(cpu, status_after(result))
      .adding(instructions(old cpu.pc.isa, Int(result is not :halted)))
  }

  claim if fails problem { stepped == state_of(cpu, :faulted(problem)) }

  flow = cpu.execute(op)
  prove stepped.status == status_after(flow)
  prove stepped.cpu == plain.bare(cpu)
  prove stepped.counts == plain.counts_of(cpu.tally)
      .plus(instructions(before.cpu.pc.isa, Int(flow is not :halted))) by {
    cases cpu.pc.isa == before.cpu.pc.isa  // Only a crossing changes the tally here.
  }

  flow
}

pub spec fn status_at(ending: Ending) -> Status {
  match ending {
    :halted => :halted
    :returned => :returned
    :reached_limit => :running
    :faulted(fault) => :faulted(fault.problem)
  }
}

spec fn status_after(flow: Flow) -> Status {
  match flow {
    :halted => :halted
    :returned => :returned
    :onward | :refetch | :elsewhere => :running
  }
}
