// The tests' model of the processor, written from ISA.md, which shares no logic with the package.
// It's built the other way round: each set has its own registers and its own interpreter, and a
// crossing copies the shared registers and rewrites the carry.
import duocore { Cause, Problem, Stack }

pub data Status {
  z: Bool = false,
  n: Bool = false,
  v: Bool = false,
  c: Bool = false,
  s: Bool = false,
}

pub data Saved { line: Int, pc: u32, status: Status }

pub data Model {
  memory: List<u8>,
  pc: u32,
  byte_registers: [u32; 8] = [0; 8],
  word_registers: [u32; 16] = [0; 16],
  status: Status = Status {},
  is_enabled: Bool = true,
  pending: [Bool; 8] = [false; 8],
  saved: List<Saved> = [],
  instructions: [Int; 2] = [0; 2],
  crossings: [[Int; 5]; 2] = [[0; 5]; 2],
  translations: Int = 0,
  is_host_waiting: Bool = false,
  host_sp: u32 = 0,  // What sp was before the host pushed its return address.
  stack: Stack? = none,
}

const top: u32 = 0x8000_0000
const host: u32 = 0xffff_ffff

pub fn Model.is_word(self) -> Bool { @pc >= top }

// Returns false at a halt.
pub fn Model.step(edit self) -> Bool {
  if @is_enabled and @pending.find(true) is some(line) and @saved.all(frame => line < frame.line) {
    handler = @load(u32(4 + 4 * line), 4)
    if handler == 0 { fail Problem.no_handler(line) }
    @pending[line] = false
    @saved.push(Saved { line, pc: @pc, status: @status })
    @go(handler, :interrupt)
  }

  is_word = @is_word()
  is_running = if is_word { @word_step() } else { @byte_step() }
  @instructions[Int(is_word)] += Int(is_running)
  is_running
}

// The host's call runs on a second processor, so the first has nothing to restore.
pub fn Model.callee(self, target: u32, arguments: [u32; 4], stack: Stack?) -> Model {
  var callee = Model {
    ..self,
    is_enabled: true,
    pending: [false; 8],
    saved: [],
    is_host_waiting: true,
    stack,
  }

  if stack is some(own) { callee.sp() = own.end }
  callee.host_sp = callee.sp()
  _ = callee.call(target, host)
  callee.byte_registers[..4].copy_from(arguments)
  callee.word_registers[..4].copy_from(arguments)
  Model { ..callee, instructions: [0; 2], crossings: [[0; 5]; 2], translations: 0 }
}

pub fn Model.keep_work_of(edit self, callee: Model) {
  @memory = callee.memory
  @translations += callee.translations
  for set in 0..2 {
    @instructions[set] += callee.instructions[set]
    for cause in 0..5 { @crossings[set][cause] += callee.crossings[set][cause] }
  }
}

fn Model.byte_step(edit self) -> Bool {
  opcode = @load(@pc, 1)
  size: u32 = match opcode {
    0x01..=0x03 | 0x06..=0x08 | 0x10..=0x3f => 1
    0x05 | 0x50..=0x5d | 0x74 | 0x75 => 2
    0x04 | 0x40..=0x4e => 5
    0x60..=0x6d | 0x70..=0x73 => 6
    else => fail Problem.illegal_instruction
  }

  next = @pc + size
  if next > @memory.size { fail Problem.outside_memory(@pc) }
  pair = if size > 1 { @load(@pc + 1, 1) } else { 0 }
  constant = if size > 4 { @load(next - 4, 4) } else { 0 }
  (r, first, second) = (opcode % 8, pair / 16 % 8, pair % 8)
  before = copy @byte_registers
  address = before[second] +% constant
  Status { z, n, v, c, .. } = copy @status
  match opcode {
    0x01 => return false
    0x02 => {}
    0x03 => return @ret()
    0x04 => return @call(constant, next)
    0x05 => @pending[second] = true
    0x06 => return @exit()
    0x07 | 0x08 => @is_enabled = opcode == 0x07
    0x10..=0x17 => @push(before[r])
    0x18..=0x1f => @byte_registers[r] = @pop()
    0x20..=0x27 => return @went(before[r], :jump)
    0x28..=0x2f => return @call(before[r], next)
    0x30..=0x37 => @byte_registers[r] = pack(@status, [6, 7, 11, 0, 1])
    0x38..=0x3f => @status = unpack(before[r], [6, 7, 11, 0, 1])
    0x40 => return @went(constant, :jump)
    0x41..=0x4e => {
      tests = [v, c, z, c or z, n, n != v, z or n != v]
      if tests[(opcode - 0x41) / 2] == (opcode % 2 == 1) { return @went(constant, :jump) }
    }
    0x70 => @byte_registers[first] = @load(address, 4)
    0x71 => @store(address, 4, before[first])
    0x72 => @set_lane(first, @load(address, 1))
    0x73 => @store(address, 1, @lane(first))
    0x74 => @byte_registers[first] = @lane(second)
    0x75 => @set_lane(first, before[second])
    else => {
      name = "mov add adc sub sbb cmp and or xor test shl shr sar mul".words().list()[opcode % 16]
      right = if opcode < 0x60 { before[second] } else { constant }
      value = if name == "mov" { right } else { @compute(name, before[first], right) }
      if name != "cmp" and name != "test" { @byte_registers[first] = value }
    }
  }

  @pc = next
  true
}

fn Model.word_step(edit self) -> Bool {
  if @pc % 4 != 0 { fail Problem.misaligned_code }
  word = @load(@pc - top, 4)
  (opcode, rd, next) = (word >> 24, (word >> 20) % 16, @pc + 4)
  before = copy @word_registers
  (rn, rm, k) = (before[(word >> 16) % 16], before[word % 16], u32.wrap(signed(word, 16)))
  target = u32((Int(@pc) + signed(word, 23)).floor_mod(top)) + (word >> 23) % 2 * top
  Status { z, n, v, c, .. } = copy @status
  match opcode {
    0x10 => return false
    0x11 => {}
    0x12 => return @ret()
    0x13 => return @exit()
    0x14 | 0x15 => @is_enabled = opcode == 0x15
    0x16 => @pending[word % 8] = true
    0x20 => @push(before[rd])
    0x21 => @word_registers[rd] = @pop()
    0x22 => return @went(before[rd], :jump)
    0x23 => return @call(before[rd], next)
    0x24 => @word_registers[rd] = pack(@status, [30, 31, 28, 29, 27])
    0x25 => @status = unpack(before[rd], [30, 31, 28, 29, 27])
    0x30 => @word_registers[rd] = @load(rn +% k, 4)
    0x31 => @store(rn +% k, 4, before[rd])
    0x32 => @word_registers[rd] = @load(rn +% k, 1)
    0x33 => @store(rn +% k, 1, before[rd])
    0x38 => @word_registers[rd] = rm
    0x39 => @word_registers[rd] = k
    0x3a => @word_registers[rd] = before[rd] % 0x1_0000 + word % 0x1_0000 * 0x1_0000
    0x3c..=0x3f => _ =
      @compute(if opcode < 0x3e { "cmp" } else { "test" }, rn, if opcode % 2 == 0 { rm } else { k })
    0x40..=0x7f if opcode % 16 <= 10 => {
      name = "and xor or add adc sub sbc mul shl shr sar".words().list()[opcode % 16]
      status = copy @status
      @word_registers[rd] = @compute(name, rn, if opcode < 0x60 { rm } else { k })
      if opcode / 16 % 2 == 0 { @status = status }
    }
    0x80..=0x8d => {
      tests = [z, c, n, v, c and not z, n == v, not z and n == v]
      if tests[opcode % 16 / 2] == (opcode % 2 == 0) { return @went(target, :jump) }
    }
    0x8e => return @went(target, :jump)
    0x8f => return @call(target, next)
    else => fail Problem.illegal_instruction
  }

  @pc = next
  true
}

fn Model.compute(edit self, name: Str, left: u32, right: u32) -> u32 {
  extra = Int(match name {
    "adc" | "sbb" => @status.c
    "sbc" => not @status.c
    else => false
  })

  scale = Int(2).pow(right % 32)
  var status = Status {}
  exact: Int = match name {
    "add" | "adc" => {
      status.c = Int(left) + right + extra > 0xffff_ffff
      status.v = i32.of(signed(left, 32) + signed(right, 32) + extra) is none
      Int(left) + right + extra
    }
    "sub" | "sbb" | "sbc" | "cmp" => {
      status.s = true
      status.c = if @is_word() { left >= extra + right } else { left < extra + right }
      status.v = i32.of(signed(left, 32) - signed(right, 32) - extra) is none
      Int(left) - right - extra
    }
    "and" | "test" => left & right
    "or" => left | right
    "xor" => left ^ right
    "mul" => signed(left, 32) * signed(right, 32)
    "shl" => scale * left
    "shr" => Int(left) / scale
    "sar" => signed(left, 32).floor_div(scale)
    else => panic("the model has no such operation")
  }

  value = u32.wrap(exact)
  @status = Status { ..status, z: value == 0, n: value >= top }
  value
}

fn Model.go(edit self, target: u32, cause: Cause) {
  if (target >= top) != @is_word() {
    for (byte, word) in [(0, 0), (1, 1), (2, 2), (3, 3), (7, 15)] {
      if @is_word() {
        @byte_registers[byte] = @word_registers[word]
      } else {
        @word_registers[word] = @byte_registers[byte]
      }
    }

    @crossings[target / top][Int(cause)] += 1
    if @status.s {
      @status.c = not @status.c
      @translations += 1
    }
  }

  @pc = target
}

// These four finish an instruction that branches, and so return true.
fn Model.went(edit self, target: u32, cause: Cause) -> Bool {
  @go(target, cause)
  true
}

fn Model.call(edit self, target: u32, next: u32) -> Bool {
  @push(next)
  @went(target, :call)
}

fn Model.ret(edit self) -> Bool {
  target = @pop()
  if @is_host_waiting and target == host and @sp() == @host_sp {
    @is_host_waiting = false
    return true
  }

  @went(target, :return_from_call)
}

fn Model.exit(edit self) -> Bool {
  frame = @saved.pop() else fail Problem.not_in_interrupt
  @status = Status {}  // The handler's flags are dropped, so there's nothing to translate.
  @go(frame.pc, :interrupt_exit)
  (@status, @is_enabled) = (frame.status, true)
  true
}

fn Model.sp(self) -> edit u32 {
  if @is_word() { @word_registers[15] } else { @byte_registers[7] }
}

fn Model.push(edit self, value: u32) {
  address = @sp() -% 4
  if @stack is some(own) and [0, 1, 2, 3].any(i => not (own.start <= i + address < own.end)) {
    fail Problem.outside_stack(address)
  }

  @store(address, 4, value)
  @sp() -= 4
}

fn Model.pop(edit self) -> u32 {
  value = @load(@sp(), 4)
  @sp() += 4
  value
}

fn Model.load(self, address: u32, size: Int) -> u32 {
  if size + address > @memory.size { fail Problem.outside_memory(address) }
  var value: u32 = 0
  for i in reverse 0..size { value = value * 256 + @memory[i + address] }
  value
}

fn Model.store(edit self, address: u32, size: Int, value: u32) {
  if size + address > @memory.size { fail Problem.outside_memory(address) }
  for i in 0..size { @memory[i + address] = value.le_bytes()[i] }
}

fn Model.lane(self, lane: u32) -> u32 { @byte_registers[lane % 4].le_bytes()[lane / 4] }

fn Model.set_lane(edit self, lane: u32, value: u32) {
  var bytes = @byte_registers[lane % 4].le_bytes()
  bytes[lane / 4] = u8(value % 256)
  @byte_registers[lane % 4] = bytes.load_le32(0)
}

// The low `bits` bits of a value, as a signed number.
fn signed(value: u32, bits: Int) -> Int {
  span = Int(2).pow(bits)
  (span / 2 + value) % span - span / 2
}

fn pack(status: Status, places: [Int; 5]) -> u32 {
  var word: u32 = 0
  for i, is_set in [status.z, status.n, status.v, status.c, status.s] {
    word += u32(Int(is_set) << places[i])
  }

  word
}

fn unpack(word: u32, places: [Int; 5]) -> Status {
  bits = places.map(place => (word >> place) % 2 == 1)
  Status { z: bits[0], n: bits[1], v: bits[2], c: bits[3], s: bits[4] }
}
