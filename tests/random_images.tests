// Runs random images on the package and on the model, and compares all that can be seen.
import duocore { BadCall, Cause, Fault, Isa, Machine, Register, Stack, Tally, Target }
import random { Rng }
import ../sets/block_cache { recent_size }
import ./model { Model, Status }

// An image is a header and then stretches of code, which alternate between the sets. Memory is so
// small that many stores land on code.
const packed_size = 515
const code_start = 64
const stretch_size = 40
const stretch_count = 8

const byte_opcodes = [
  (0x02, 0x08),
  (0x10, 0x1e),
  (0x20, 0x3f),
  (0x40, 0x4e),
  (0x50, 0x5d),
  (0x50, 0x5d),
  (0x60, 0x6d),
  (0x70, 0x75),
]

const word_opcodes = [
  (0x11, 0x16),
  (0x20, 0x25),
  (0x30, 0x33),
  (0x38, 0x3f),
  (0x40, 0x4a),
  (0x50, 0x5a),
  (0x60, 0x6a),
  (0x70, 0x7a),
  (0x80, 0x8f),
  (0x80, 0x8f),
]

// Spreads an address of the packed layout, by leaving `gap` unused bytes between the stretches.
fn spread(address: Int, gap: Size) -> Int {
  address + gap * ((address - code_start) / stretch_size).clamp(0, stretch_count - 1)
}

fn any_target(edit rng: Rng, gap: Size) -> u32 {
  stretch = rng.below(stretch_count)
  target = u32(stretch % 2 * 0x8000_0000 + spread(code_start + stretch * stretch_size, gap))
  if rng.chance(0.03) { target ^ 0x8000_0000 } else { target }
}

fn any_value(edit rng: Rng, gap: Size) -> u32 {
  match rng.below(8) {
    0 => u32.wrap(rng.next())
    1 => u32.wrap(rng.below(2) * 0x8000_0000 + rng.below(3) - 1)
    2 | 3 | 4 => any_target(edit rng, gap)
    else => u32(spread(rng.below(packed_size), gap))
  }
}

fn any_opcode(edit rng: Rng, ranges: [(Int, Int)]) -> u8 {
  (first, last) = if rng.chance(0.02) { (0, 255) } else { ranges[rng.below(ranges.size)] }
  u8(first + rng.below(last - first + 1))
}

fn byte_instruction(edit rng: Rng, gap: Size, opcode: u8) -> List<u8> {
  pair = u8.wrap(rng.next())
  match opcode {
    0x04 | 0x40..=0x4e => concat([[opcode], any_target(edit rng, gap).le_bytes()])
    0x05 | 0x50..=0x5d | 0x74 | 0x75 => [opcode, pair]
    0x60..=0x6d => concat([[opcode, pair], any_value(edit rng, gap).le_bytes()])
    0x70..=0x73 => concat([[opcode, pair], u32.wrap(rng.below(64) - 16).le_bytes()])
    else => [opcode]
  }
}

fn word_instruction(edit rng: Rng, gap: Size, opcode: u8, address: u32) -> List<u8> {
  var fields = u32(rng.below(1 << 24))
  if opcode is 0x80..=0x8f {
    target = any_target(edit rng, gap)
    fields = ((target >> 31) << 23) | ((target -% address) & 0x7f_ffff)
  } else if rng.chance(0.8) {
    fields = (fields & 0xff_0000) | u32(u16.wrap(rng.below(64) - 16))
  }

  concat([fields.le_bytes()[..3], [opcode]])
}

fn any_jump(edit rng: Rng, gap: Size, is_word: Bool, address: u32) -> List<u8> {
  if is_word {
    word_instruction(edit rng, gap, 0x8e, address)
  } else {
    byte_instruction(edit rng, gap, 0x40)
  }
}

fn any_image(edit rng: Rng, gap: Size) -> List<u8> {
  var image = List<u8>()
  while image.size < code_start { image.put_le32(any_target(edit rng, gap)) }
  for stretch in 0..stretch_count {
    image.grow_to(spread(code_start + stretch * stretch_size, gap), 0)
    (end, is_word) = (image.size + stretch_size, stretch % 2 == 1)
    while image.size + 11 <= end {
      image.extend(
        if is_word {
          word_instruction(edit rng, gap, any_opcode(edit rng, word_opcodes), u32(image.size))
        } else {
          byte_instruction(edit rng, gap, any_opcode(edit rng, byte_opcodes))
        }
      )
    }

    image.extend(any_jump(edit rng, gap, is_word, u32(image.size)))
    image.grow_to(end, 0)
  }

  image
}

// These are so small that many calls overrun them. Some are reversed, or end outside memory.
fn any_stack(edit rng: Rng) -> Stack? {
  if rng.chance(0.5) { return none }
  end = if rng.chance(0.5) { packed_size - 8 + rng.below(12) } else { rng.below(packed_size) }
  Stack { start: u32.wrap(end + 2 - rng.below(20)), end: u32(end) }
}

data Pair { machine: Machine, model: Model, gap: Size }

fn Pair.new(image: [u8], gap: Size) -> Pair {
  memory_size = spread(packed_size, gap)
  memory = image + List.filled(memory_size - image.size, u8(0))
  Pair {
    machine: Machine.new(image, memory_size),
    model: Model { memory, pc: image.load_le32(0) },
    gap,
  }
}

fn Pair.refill_registers(edit self, edit rng: Rng) {
  for number, register in Register.all {
    value = if register is :sp {
      u32(@model.memory.size - rng.below(9))
    } else {
      any_value(edit rng, @gap)
    }

    @machine.set_register(register, value)
    if number < 16 { @model.word_registers[number] = value }
    if byte_view.find(register) is some(index) { @model.byte_registers[index] = value }
  }
}

const byte_view: [Register; 8] = [:r0, :r1, :r2, :r3, :x, :y, :z, :sp]

fn Pair.raise(edit self, line: Int) {
  @machine.raise(line)
  @model.pending[line] = true
}

// Returns whether the program can go on.
fn Pair.run(edit self, count: Size) -> Bool {
  ending = "{@machine.run(count)}" catch fault {
    expect fault.at == @machine.pc()
    "{fault.problem}"
  }

  expect ending == run_model(edit @model, count)
  @expect_same()
  ending == "paused"
}

fn Pair.call(edit self, target: u32, count: Size, arguments: [u32; 4], stack: Stack?) {
  var callee = @model.callee(target, arguments, stack) catch problem {
    expect @machine.call(target, count, arguments, stack: stack) fails Fault(fault)
      and fault == Fault { at: Target.from_bits(target), problem }
    return
  }

  ending = run_model(edit callee, count)
  @model.keep_work_of(callee)
  report = @machine.call(target, count, arguments, stack: stack) catch failure {
    expect match failure {
      Fault(fault) => ending == "{fault.problem}" and fault.at.bits() == callee.pc
      BadCall(:halted(at)) => ending == "halted" and at.bits() == callee.pc
      BadCall(:not_returned(limit)) => ending == "paused" and limit == count
    }

    return
  }

  results = if callee.is_word() { callee.word_registers[..4] } else { callee.byte_registers[..4] }
  expect ending == "returned" and report.results[..] == results
  expect_same_counts(report.tally, callee)
}

fn run_model(edit model: Model, count: Size) -> Text {
  is_call = model.is_host_waiting
  for _ in 0..count {
    is_running = model.step() catch problem { return "{problem}" }
    if not is_running { return "halted" }
    if is_call and not model.is_host_waiting { return "returned" }
  }

  "paused"
}

fn Pair.expect_same(self) {
  flags = @machine.flags()
  expect @machine.pc().bits() == @model.pc and @machine.memory() == @model.memory
  expect @model.status == Status {
    z: flags.zero,
    n: flags.negative,
    v: flags.overflow,
    c: flags.carry(@machine.pc().isa),
    s: flags.from_subtraction,
  }

  for number, register in Register.all {
    expected = match byte_view.find(register) {
      some(index) if number >= 16 or not @model.is_word() => @model.byte_registers[index]
      else => @model.word_registers[number]
    }

    expect @machine.register(register) == expected
  }

  expect_same_counts(@machine.tally(), @model)
}

fn expect_same_counts(tally: Tally, model: Model) {
  expect tally.flag_translations == model.translations
  for index, isa in Isa.all {
    expect tally.instructions(isa) == model.instructions[index]
    expect Cause.all.map(cause => tally.crossings(isa, cause)) == model.crossings[index]
  }
}

test "random images run as they do on the model" (seed: u64) { compare_runs(seed, gap: 0) }

test "random images whose code collides in the cache run as they do on the model" (seed: u64) {
  // Every stretch starts at the same one of the cache's shortcuts.
  compare_runs(seed, gap: recent_size - stretch_size)
}

fn compare_runs(seed: u64, gap: Size) {
  var rng = random.new(seed)
  for _ in 0..20 {
    var pair = Pair(any_image(edit rng, gap), gap)
    pair.refill_registers(edit rng)
    for _ in 0..40 {
      if rng.chance(0.2) { pair.raise(rng.below(8)) }
      if pair.run(rng.below(if rng.chance(0.3) { 60 } else { 4 })) { continue }

      // To get past a halt or a fault, the host overwrites that instruction with a jump.
      at = pair.machine.pc()
      patch = any_jump(edit rng, gap, at.isa is :word, at.address)
      pair.machine.write(at.address, patch) catch _ { break }
      pair.model.memory[at.address..patch.size + at.address].copy_from(patch)
      pair.refill_registers(edit rng)
    }
  }
}

test "random calls, and the runs between them, end as they do on the model" (seed: u64) {
  gap = 0
  var rng = random.new(seed)
  for _ in 0..20 {
    // Most stretches get an early `ret`, or few calls would return. Some push r0 just before it.
    var image = any_image(edit rng, gap)
    for stretch in 0..stretch_count {
      at = code_start + stretch * stretch_size + 4 * rng.below(6)
      if stretch % 2 == 1 { image[at + 3] = 0x12 } else { image.store_le32(at, 0x0303_0303) }
      if rng.chance(0.2) {
        if stretch % 2 == 1 {
          image.store_le64(at, 0x1200_0000_2000_0000)
        } else {
          image[at] = 0x10
        }
      }
    }

    var pair = Pair(image, gap)
    for round in 0..30 {
      if round % 5 == 0 { pair.refill_registers(edit rng) }
      if rng.chance(0.2) { pair.raise(rng.below(8)) }
      var arguments = [u32(0); 4]
      for edit argument in arguments { argument = any_value(edit rng, gap) }
      pair.call(any_target(edit rng, gap), rng.below(20), arguments, any_stack(edit rng))
      pair.expect_same()
      _ = pair.run(rng.below(4))
    }
  }
}

test "every opcode does what the model does" (seed: u64) {
  gap = 0
  var rng = random.new(seed)
  var image = any_image(edit rng, gap)
  for number in 0..512 {
    (opcode, is_word) = (u8(number / 2), number % 2 == 1)

    // The first instruction sets the flags from r0.
    code = if is_word {
      [0, 0, 0, 0x25] + word_instruction(edit rng, gap, opcode, code_start + 4)
    } else {
      [0x38] + byte_instruction(edit rng, gap, opcode)
    }

    image.store_le32(0, u32(Int(is_word) * 0x8000_0000 + code_start))
    image[code_start..code_start + code.size].copy_from(code)
    var pair = Pair(image, gap)
    pair.refill_registers(edit rng)
    status = u32.wrap(rng.next())
    pair.machine.set_register(:r0, status)
    (pair.model.byte_registers[0], pair.model.word_registers[0]) = (status, status)
    _ = pair.run(2)
  }
}
