// Runs random images on the package and on the model, and compares all that can be seen.
import duocore { BadCall, Cause, Fault, Isa, Machine, Register, Stack, Tally, Target }
import ../sets/block_cache { recent_size }
import ./generator { Generator, code_start, stretch_size, target_at }
import ./model { Model, Status }

// The package's machine and the model, which are kept in step.
data Pair { machine: Machine, model: Model }

fn Pair.new(image: [u8], memory_size: Int) -> Pair {
  memory = image + List.filled(memory_size - image.size, u8(0))
  Pair { machine: Machine.new(image, memory_size), model: Model { memory, pc: image.load_le32(0) } }
}

const byte_view: [Register; 8] = [:r0, :r1, :r2, :r3, :x, :y, :z, :sp]

fn Pair.set_register(edit self, register: Register, value: u32) {
  @machine.set_register(register, value)
  if Int(register) < 16 { @model.word_registers[Int(register)] = value }
  if byte_view.find(register) is some(index) { @model.byte_registers[index] = value }
}

fn Pair.refill_registers(edit self, edit draw: Generator) {
  for register in Register.all {
    value = if register is :sp { u32(@model.memory.size - draw.below(9)) } else { draw.any_value() }
    @set_register(register, value)
  }
}

fn Pair.write(edit self, address: u32, bytes: [u8]) {
  @machine.write(address, bytes)
  @model.memory[address..bytes.size + address].copy_from(bytes)
}

fn Pair.raise(edit self, line: Int) {
  @machine.raise(line)
  @model.pending[line] = true
}

// Returns whether the program can go on.
fn Pair.run(edit self, count: Size) -> Bool {
  ending = "{@machine.run(count)}" catch fault {
    expect fault.at == @machine.pc()
    "{fault.problem}"
  }

  expect ending == run_model(edit @model, count)
  @expect_same()
  ending == "paused"
}

fn Pair.call(edit self, target: u32, count: Size, arguments: [u32; 4], stack: Stack?) {
  var callee = @model.callee(target, arguments, stack) catch problem {
    expect @machine.call(target, count, arguments, stack: stack) fails Fault(fault)
      and fault == Fault { at: Target.from_bits(target), problem }
    return
  }

  ending = run_model(edit callee, count)
  @model.keep_work_of(callee)
  report = @machine.call(target, count, arguments, stack: stack) catch failure {
    expect match failure {
      Fault(fault) => ending == "{fault.problem}" and fault.at.bits() == callee.pc
      BadCall(:halted(at)) => ending == "halted" and at.bits() == callee.pc
      BadCall(:not_returned(limit)) => ending == "paused" and limit == count
    }

    return
  }

  results = if callee.is_word() { callee.word_registers[..4] } else { callee.byte_registers[..4] }
  expect ending == "returned" and report.results[..] == results
  expect_same_counts(report.tally, callee)
}

fn run_model(edit model: Model, count: Size) -> Text {
  is_call = model.is_host_waiting
  for _ in 0..count {
    is_running = model.step() catch problem { return "{problem}" }
    if not is_running { return "halted" }
    if is_call and not model.is_host_waiting { return "returned" }
  }

  "paused"
}

fn Pair.expect_same(self) {
  flags = @machine.flags()
  expect @machine.pc().bits() == @model.pc and @machine.memory() == @model.memory
  expect @model.status == Status {
    z: flags.zero,
    n: flags.negative,
    v: flags.overflow,
    c: flags.carry(@machine.pc().isa),
    s: flags.from_subtraction,
  }

  for number, register in Register.all {
    expected = match byte_view.find(register) {
      some(index) if number >= 16 or not @model.is_word() => @model.byte_registers[index]
      else => @model.word_registers[number]
    }

    expect @machine.register(register) == expected
  }

  expect_same_counts(@machine.tally(), @model)
}

fn expect_same_counts(tally: Tally, model: Model) {
  expect tally.flag_translations == model.translations
  for index, isa in Isa.all {
    expect tally.instructions(isa) == model.instructions[index]
    expect Cause.all.map(cause => tally.crossings(isa, cause)) == model.crossings[index]
  }
}

test "random images run as they do on the model" (seed: u64) { compare_runs(seed, gap: 0) }

test "random images whose code collides in the cache run as they do on the model" (seed: u64) {
  // Every stretch starts at the same one of the cache's shortcuts.
  compare_runs(seed, gap: recent_size - stretch_size)
}

fn compare_runs(seed: u64, gap: Size) {
  var draw = Generator(seed, gap)
  for _ in 0..20 {
    var pair = Pair(draw.any_image(), draw.memory_size())
    pair.refill_registers(edit draw)
    for _ in 0..40 {
      if draw.chance(0.2) { pair.raise(draw.below(8)) }
      longest = if draw.chance(0.3) { 60 } else { 4 }
      if pair.run(draw.below(longest)) { continue }

      // To get past a halt or a fault, the host overwrites that instruction with a jump.
      at = pair.machine.pc()
      pair.write(at.address, draw.any_jump(at.isa, at.address)) catch _ { break }
      pair.refill_registers(edit draw)
    }
  }
}

test "random calls, and the runs between them, end as they do on the model" (seed: u64) {
  var draw = Generator(seed)
  for _ in 0..20 {
    var pair = Pair(draw.any_image_of_routines(), draw.memory_size())
    for round in 0..30 {
      if round % 5 == 0 { pair.refill_registers(edit draw) }
      if draw.chance(0.2) { pair.raise(draw.below(8)) }
      var arguments = [u32(0); 4]
      for edit argument in arguments { argument = draw.any_value() }
      pair.call(draw.any_target(), draw.below(20), arguments, draw.any_stack())
      pair.expect_same()
      _ = pair.run(draw.below(4))
    }
  }
}

const byte_setf_a: List<u8> = [0x38]
const word_msr_r0: List<u8> = [0, 0, 0, 0x25]

test "every opcode does what the model does" (seed: u64) {
  var draw = Generator(seed)
  var image = draw.any_image()
  for opcode in 0..256 {
    for isa in Isa.all {
      // The first instruction sets the flags from r0.
      first = if isa is :word { word_msr_r0 } else { byte_setf_a }
      code = first + draw.instruction(isa, u8(opcode), u32(code_start + first.size))
      image.store_le32(0, target_at(isa, code_start))
      image[code_start..code_start + code.size].copy_from(code)
      var pair = Pair(image, draw.memory_size())
      pair.refill_registers(edit draw)
      pair.set_register(:r0, draw.any_bits())
      _ = pair.run(2)
    }
  }
}
