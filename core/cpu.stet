// The one core. It executes micro-operations, whichever decoder they came from.
import ./alu { Outcome }
import ./fault { Problem }
import ./flags { Flags }
import ./header { Line, line_count }
import ./interrupts { Frame, Interrupts }
import ./isa { Target }
import ./memory { Memory }
import ./op { Op }
import ./registers { Register, Registers, can_name }
import ./stack { Stack }
import ./tally { Cause, Tally, count_crossing }

// The return address of the host's calls. As word code it's misaligned, so no instruction can be
// there, and no instruction's call can push it.
pub const host_return: u32 = 0xffff_ffff

// A call from the host that's in progress.
pub data HostCall {
  return_at: u32,  // Where the call pushed `host_return`.
  stack: Stack?,   // Pushes have to stay in this, if the host gave one.
}

// `pc` holds the current instruction set too, so assigning it is all that a crossing has to do.
// Run bench/main.stet if you add or move a field. With some orders, the compiler lays `registers`
// out far from the start, which slows the run loop by up to a quarter.
pub data Cpu {
  registers: Registers,
  flags: Flags = Flags {},
  pc: Target,
  memory: Memory,
  interrupts: Interrupts = Interrupts.new(),
  host_call: HostCall? = none,
  tally: Tally = tally.empty(),
}

// What comes after an instruction. `refetch` is the next address too, but the code there may have
// changed, or an interrupt may be due first. `returned` is to the host.
pub type Flow = onward | refetch | elsewhere | halted | returned

// The stack starts at the end of memory, and grows down.
pub fn Cpu.new(take memory: Memory, entry: Target) -> Cpu {
  var registers = Registers.new()
  registers.set(:sp, u32(memory.bytes.size))
  Cpu { registers, pc: entry, memory }
}

pub inline fn Cpu.execute(edit self, op: Op) -> Flow {
  claim never panics except [tally.increase]
  claim if fails { identical(self, old self) }
  claim @memory.keeps_code_of(old @memory)

  // The other set's own registers are untouched.
  claim if op.stays_in_view(old @pc.isa) {
    every register: Register {
      can_name(old @pc.isa, register) or @registers.get(register) == (old @registers).get(register)
    }
  }

  // The set only changes when control goes elsewhere, so a block is all of one set.
  claim if succeeds and result is not :elsewhere { @pc.isa == old @pc.isa }

  // If control goes onward, the next instruction that was decoded with this one can follow at once.
  claim if succeeds and result is :onward {
    @pc.address == op.next
      and @memory.has_code_changed == old @memory.has_code_changed
      and (@interrupts.due() is none or (old @interrupts).due() is not none)
  }

  // Nothing but an exit can touch what an interrupt saved, and that only takes the last frame.
  spec frames = old @interrupts.frames
  claim @interrupts.frames
    == if succeeds and op.action is :exit_interrupt {
      frames[..frames.size - 1]
    } else {
      frames[..]
    }

  left = @registers.get(op.left)
  operand = if op.right is some(right) { @registers.get(right) } else { op.constant }
  address = left +% op.constant
  match op.action {
    :move => @registers.set(op.to, operand)
    :move_top => @registers.set(op.to, (@registers.get(op.to) & 0xffff) | (op.constant <<% 16))
    :read_lane => @registers.set(op.to, @registers.get_lane(op.left, op.lane))
    :write_lane => @registers.set_lane(op.to, op.lane, u8.wrap(left))
    :add => @keep(op, alu.add(left, operand, false))
    :add_with_carry => @keep(op, alu.add(left, operand, @flags.carry(@pc.isa)))
    :subtract => @keep(op, alu.subtract(left, operand, false))
    :subtract_with_borrow => @keep(op, alu.subtract(left, operand, @flags.borrow(@pc.isa)))
    :bit_and => @keep(op, alu.logical(left & operand))
    :bit_or => @keep(op, alu.logical(left | operand))
    :bit_xor => @keep(op, alu.logical(left ^ operand))
    :shift_left => @keep(op, alu.shift_left(left, operand))
    :shift_right => @keep(op, alu.shift_right(left, operand))
    :shift_right_signed => @keep(op, alu.shift_right_signed(left, operand))
    :multiply => @keep(op, alu.logical(left *% operand))
    :compare => @flags = alu.subtract(left, operand, false).flags
    :test_bits => @flags = alu.logical(left & operand).flags
    :load => @registers.set(op.to, @memory.load32(address))
    :load_byte => @registers.set(op.to, @memory.load8(address))
    :load_lane => @registers.set_lane(op.to, op.lane, @memory.load8(address))
    :store => return @store(op, address, @registers.get(op.to).le_bytes())
    :store_lane => return @store(op, address, [@registers.get_lane(op.to, op.lane)])
    :push => {
      @push(operand)
      return @advance(op, @memory.has_code_changed)
    }
    :pop => {
      value = @pop()
      @registers.set(op.to, value)
    }
    :read_flags => @registers.set(op.to, @flags.status(@pc.isa))
    :write_flags => @flags = Flags.from_status(operand, @pc.isa)
    :jump => if @flags.meet(op.condition, @pc.isa) {
      @go_to(Target.from_bits(operand), :jump)
      return :elsewhere
    }
    :call => {
      @push(Target { isa: @pc.isa, address: op.next }.bits())
      @go_to(Target.from_bits(operand), :call)
      return :elsewhere
    }
    :return_from_call => {
      popped_from = @registers.get(:sp)
      target = @pop()

      // The host belongs to neither set, so this is no crossing.
      if target == host_return and @host_call?.return_at == popped_from { return :returned }
      @go_to(Target.from_bits(target), :return_from_call)
      return :elsewhere
    }
    :raise_interrupt => {
      @interrupts.raise(op.constant % line_count)
      return @advance(op, must_refetch: true)
    }
    :enable_interrupts => {
      @interrupts.is_enabled = true
      return @advance(op, must_refetch: true)
    }
    :disable_interrupts => @interrupts.is_enabled = false
    :exit_interrupt => {
      frame = @interrupts.exit() else fail Problem.not_in_interrupt
      @flags = frame.flags
      @go_to(frame.resume, :interrupt_exit)
      return :elsewhere
    }
    :nothing => {}
    :halt => return :halted
  }

  @advance(op, must_refetch: false)
}

pub fn Cpu.enter_interrupt(edit self, line: Line) {
  proved require @interrupts.can_nest(line)

  claim if fails { identical(self, old self) }
  claim @registers == old @registers and @flags == old @flags and @memory == old @memory
  claim if succeeds {
    @interrupts.frames
      == old @interrupts.frames + [Frame { line, resume: old @pc, flags: old @flags }]
  }

  handler = @memory.load32(header.vector_address(line))
  if handler == 0 { fail Problem.no_handler(line) }
  @interrupts.enter(Frame { line, resume: @pc, flags: @flags })
  @go_to(Target.from_bits(handler), :interrupt)
}

// This is the only place where the decoder changes.
inline fn Cpu.go_to(edit self, target: Target, cause: Cause) {
  claim identical(self, Cpu { ..old self, pc: target, tally: @tally })

  if target.isa != @pc.isa { count_crossing(edit @tally, target.isa, cause, @flags) }
  @pc = target
}

inline fn Cpu.advance(edit self, op: Op, must_refetch: Bool) -> Flow {
  @pc.address = op.next
  if must_refetch { :refetch } else { :onward }
}

inline fn Cpu.store(edit self, op: Op, address: u32, contents: [u8]) -> Flow {
  @memory.store(address, contents)
  @advance(op, @memory.has_code_changed)
}

inline fn Cpu.keep(edit self, op: Op, outcome: Outcome) {
  @registers.set(op.to, outcome.value)
  if op.sets_flags { @flags = outcome.flags }
}

inline fn Cpu.push(edit self, value: u32) {
  @push_below(@registers.get(:sp), value, @host_call?.stack)
}

// This sets sp last, so that a fault changes nothing.
pub inline fn Cpu.push_below(edit self, sp: u32, value: u32, stack: Stack?) {
  top = sp -% 4
  if stack is some(own) and not own.has_word_at(top) { fail Problem.outside_stack(top) }
  @memory.store(top, value.le_bytes())
  @registers.set(:sp, top)
}

inline fn Cpu.pop(edit self) -> u32 {
  top = @registers.get(:sp)
  value = @memory.load32(top)
  @registers.set(:sp, top + 4)
  value
}
