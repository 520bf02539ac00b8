// The three promises in SPEC.md, tried on assembled programs in every direction.
import duocore { Isa, Register }
import ./helpers { code, load, run_to_halt, source_of }

const edges: [u32; 5] = [0, 1, 0x7fff_ffff, 0x8000_0000, 0xffff_ffff]

// Each row has the byte set's jump, the word set's branch, and whether they should be taken.
fn verdicts(left: u32, right: u32) -> List<(Text, Text, Bool)> {
  (signed_left, signed_right) = (i32.wrap(left), i32.wrap(right))
  [
    ("je", "beq", left == right),
    ("jne", "bne", left != right),
    ("jb", "blo", left < right),
    ("jbe", "bls", left <= right),
    ("ja", "bhi", left > right),
    ("jae", "bhs", left >= right),
    ("jl", "blt", signed_left < signed_right),
    ("jle", "ble", signed_left <= signed_right),
    ("jg", "bgt", signed_left > signed_right),
    ("jge", "bge", signed_left >= signed_right),
  ]
}

test "a comparison keeps its meaning, even if its flags were saved and restored, or interrupted" {
  (comparer, tester) = (each(Isa.all), each(Isa.all))
  (left, right) = (each(edges), each(edges))
  comparison =
    each(code(comparer, "cmp a, b", "cmp r0, r1"), code(comparer, "sub a, b", "subs r3, r0, r1"))

  detour = each(
    "",
    code(comparer, "getf x\nadd y, 1\nsetf x", "mrs r4\nadds r5, r5, 1\nmsr r4"),
    code(comparer, "int 0", "swi 0"),
    code(comparer, "int 1", "swi 1"),
  )

  for (jump, branch, is_taken) in verdicts(left, right) {
    var machine = load("""
      {comparison}
      {detour}
      {code(comparer, "jmp decide", "b decide")}
      decide: {code(tester, "{jump} taken\nhlt", "{branch} taken\nhalt")}
      taken: {code(tester, "mov c, 1\nhlt", "mov r2, 1\nhalt")}
      .vector 0, byte_handler
      .vector 1, word_handler
      .isa byte
      byte_handler: add z, 1
        iret
      .isa word
      word_handler: adds r9, r9, 1
        rfe
      """)

    machine.set_register(:r0, left)
    machine.set_register(:r1, right)
    expect machine.run(99) == :halted and machine.register(:r2) == Int(is_taken)
  }
}

fn result_of(lines: Str) -> u32 { run_to_halt(source_of(lines)).register(:r0) }

test "`test` isn't a comparison, so `ja` jumps after it and `bhi` doesn't" {
  tested = ".isa byte / mov a, 1 / test a, a"
  expect result_of("{tested} / ja e / mov a, 0 / e: hlt") == 1
  expect result_of("{tested} / jmp w / .isa word / w: bhi e / mov r0, 0 / e: halt") == 0
}

test "a status word only keeps its meaning in the set that read it" {
  saved = ".isa byte / mov a, 1 / cmp a, 1 / getf c"
  is_equal = "mov r0, 1 / beq e / mov r0, 0 / e: halt"
  expect result_of("{saved} / add b, 1 / setf c / jmp w / .isa word / w: {is_equal}") == 1
  expect result_of("{saved} / jmp w / .isa word / w: msr r2 / {is_equal}") == 0
}

test "one set can finish a 64-bit sum or difference that the other began" (
  left: u64,
  right: u64,
  first: Isa,
  second: Isa,
  is_sum: Bool,
) {
  (low, byte_high, word_high) = if is_sum { ("add", "adc", "adc") } else { ("sub", "sbb", "sbc") }
  image = duocore.assemble("""
    {code(first, "{low} a, c\njmp high", "{low}s r0, r0, r2\nb high")}
    high: {code(second, "{byte_high} b, d\nhlt", "{word_high} r1, r1, r3\nhalt")}
    """)

  arguments = [u32.wrap(left), u32(left >> 32), u32.wrap(right), u32(right >> 32)]
  results = duocore.run(image, 9, duocore.Options { arguments, memory_size: 64 }).results
  expect ((u64(results[1]) << 32) | u64(results[0]))
    == if is_sum { left +% right } else { left -% right }
}

test "a return finds its caller, even after a tail call into another set" {
  (caller, middle, last) = (each(Isa.all), each(Isa.all), each(Isa.all))
  machine = run_to_halt("""
    {code(caller, "mov d, middle\ncall d\nadd a, 1\nhlt", "li r3, middle\nblx r3\nadd r0, r0, 1\nhalt")}
    middle: {code(middle, "add a, 10\njmp last", "add r0, r0, 10\nb last")}
    last: {code(last, "add a, 100\nret", "add r0, r0, 100\nret")}
    """)

  expect machine.register(:r0) == 111
    and machine.pc().isa == caller
    and machine.register(:sp) == 1024
}

test "recursion can alternate between the sets" {
  machine = run_to_halt("""
    .isa byte
      mov b, 200
      call even
      hlt
    even: add a, b
      sub b, 1
      call odd
      ret
    .isa word
    odd: add r0, r0, r1
      subs r1, r1, 1
      beq done
      bl even
    done: ret
    """)

  expect machine.register(:r0) == 20_100 and machine.tally().crossings_into(:word) == 199
}

test "code that overwrites every register it can name leaves the other set's own alone" {
  writer = each(Isa.all)
  byte_code = ["a", "b", "c", "d", "x", "y", "z", "sp"].map(name => "mov {name}, 0\n").join("")
  word_code = Register.all[..16].map(register => "mov {register.name}, 0\n").join("")
  var machine = load(code(writer, "{byte_code}hlt", "{word_code}halt"))
  for register in Register.all { machine.set_register(register, 7) }
  expect machine.run(99) == :halted
  survivors =
    Register.all.filter(register => machine.register(register) == 7).map(register => register.name)
  expect survivors.join(" ")
    == if writer is :word { "x y z" } else { "r4 r5 r6 r7 r8 r9 r10 r11 r12 r13 r14" }
}
