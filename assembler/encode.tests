import ./operand { parse_operand }

fn encoded(isa: Isa, line: Str) -> List<u8> {
  words = line.words().list()
  operands = words[1..].map(word => parse_operand(word.trim_suffix(","), isa))
  code = encode(words[0], operands, isa)
  if code.hole?.value is some(:number(number)) {
    code.filled(number, 0x40_0000)
  } else {
    code.bytes
  }
}

fn byte_line(line: Str) -> List<u8> { encoded(:byte, line) }

fn word_line(line: Str) -> List<u32> { encoded(:word, line).load_le32s(word => word) }

test byte_line {
  "ret"             => [0x03]
  "call sp"         => [0x2f]
  "call 0x80000040" => [0x04, 0x40, 0, 0, 0x80]
  "sbb b, z"        => [0x54, 0x16]
  "mov x, -2"       => [0x60, 0x40, 0xfe, 0xff, 0xff, 0xff]
  "mov y, dh"       => [0x74, 0x57]
  "mov bl, c"       => [0x75, 0x12]
  "ld d, [x]"       => [0x70, 0x34, 0, 0, 0, 0]
  "st ah, [sp-1]"   => [0x73, 0x47, 0xff, 0xff, 0xff, 0xff]
}

test word_line {
  "blx r9"              => [0x2390_0000]
  "sbcs r9, sp, r14"    => [0x569f_000e]
  "cmp r2, -32768"      => [0x3d02_8000]
  "strb r1, [r2+32767]" => [0x3312_7fff]
  "li r4, 0x8001fffe"   => [0x3940_fffe, 0x3a40_8001]
  "bcc 0"               => [0x8340_0000]
  "bl 0x807fffff"       => [0x8fbf_ffff]
}

test "what doesn't fit its field is refused" {
  expect word_line("and r0, r0, 0x8000") fails :out_of_range(-32768, 32767)
  expect word_line("movt r0, 0x10000") fails :out_of_range(0, 65535)
  expect word_line("b 0x800000") fails :branch_too_far
  expect byte_line("mov a, 0x100000000") fails :out_of_range(_, _)
}

test "neither set has the other's names" {
  expect byte_line("mov a, r4") fails :foreign_register("r4")
  expect word_line("ldr r0, [x]") fails :foreign_register("x")
  expect word_line("jmp 0") fails :unknown_instruction("jmp")
  expect byte_line("li a, 0") fails :unknown_instruction("li")
  expect byte_line("add a, b, c") fails :wrong_operands("add")
  expect word_line("add r0, r1") fails :wrong_operands("add")
  expect byte_line("ld a, [al]") fails :bad_operand("[al]")
}

fn expect_opcodes(isa: Isa, first: Int, mnemonics: Str, operands: Str, step: Int = 1) {
  for index, mnemonic in mnemonics.words().list() {
    code = encoded(isa, "{mnemonic} {operands}")
    expect code[if isa is :byte { 0 } else { 3 }] == first + index * step
  }
}

test "each byte mnemonic has its opcode from ISA.md" {
  arithmetic = "mov add adc sub sbb cmp and or xor test shl shr sar mul"
  expect_opcodes(:byte, 0x01, "hlt nop ret", "")
  expect_opcodes(:byte, 0x04, "call int", "0")
  expect_opcodes(:byte, 0x06, "iret ei di", "")
  expect_opcodes(:byte, 0x10, "push pop jmp call getf setf", "a", step: 8)
  expect_opcodes(:byte, 0x40, "jmp jo jno jb jae je jne jbe ja js jns jl jge jle jg", "0")
  expect_opcodes(:byte, 0x50, arithmetic, "a, b")
  expect_opcodes(:byte, 0x60, arithmetic, "a, 0")
  expect_opcodes(:byte, 0x70, "ld st", "a, [b]")
  expect_opcodes(:byte, 0x72, "ld st", "al, [b]")
}

test "each word mnemonic has its opcode from ISA.md" {
  expect_opcodes(:word, 0x10, "halt nop ret rfe mask unmask", "")
  expect_opcodes(:word, 0x16, "swi", "0")
  expect_opcodes(:word, 0x20, "push pop bx blx mrs msr", "r0")
  expect_opcodes(:word, 0x30, "ldr str ldrb strb", "r0, [r1]")
  expect_opcodes(:word, 0x38, "mov", "r0, r1")
  expect_opcodes(:word, 0x39, "mov movt", "r0, 0")
  expect_opcodes(:word, 0x3c, "cmp tst", "r0, r1", step: 2)
  expect_opcodes(:word, 0x3d, "cmp tst", "r0, 0", step: 2)
  expect_opcodes(:word, 0x80, "beq bne bhs blo bmi bpl bvs bvc bhi bls bge blt bgt ble b bl", "0")
  expect_opcodes(:word, 0x82, "bcs bcc", "0")
  for index, name in "and eor orr add adc sub sbc mul lsl lsr asr".words().list() {
    expect_opcodes(:word, 0x40 + index, "{name} {name}s", "r0, r1, r2", step: 0x10)
    expect_opcodes(:word, 0x60 + index, "{name} {name}s", "r0, r1, 0", step: 0x10)
  }
}

test "garbled operands are refused" {
  expect byte_line("ld a, [b") fails :bad_operand("[b")
  expect byte_line("mov a, 12z") fails :bad_operand("12z")
  expect word_line("li r0, r1") fails :wrong_operands("li")
}
