import ../core/memory { Memory }

fn decoded(word: u32, address: u8 = 8) -> Op {
  var memory = Memory.new(16)
  memory.store(address, word.le_bytes())
  decode(memory.bytes, address)
}

test "operands come from fixed fields" {
  expect decoded(0x569f_000e) is Op {
    action: :subtract_with_borrow,
    to: :r9,
    left: :sp,
    right: some(:r14),
    sets_flags: true,
    ..,
  }

  expect decoded(0x6312_fffe)
    == Op { action: :add, to: :r1, left: :r2, constant: 0xffff_fffe, next: 12 }
}

test "a branch's own bit selects the set, whatever its distance" {
  expect decoded(0x8e00_0003).constant == 11
  expect decoded(0x8eff_fffc).constant == 0x8000_0004
  expect decoded(0x8e7f_fff0).constant == 0x7fff_fff8
}

test "zeroed memory and misaligned code are faults" {
  expect decoded(0) fails :illegal_instruction
  expect decoded(0x1100_0000, 6) fails :misaligned_code
}
