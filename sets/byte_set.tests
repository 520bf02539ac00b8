fn decoded(code: [u8]) -> Op { decode(code, 0) }

test "operands come from the opcode or the bytes after it" {
  expect decoded([0x1c]) is Op { action: :pop, to: :x, next: 1, .. }
  expect decoded([0x54, 0x16])
    is Op { action: :subtract_with_borrow, to: :r1, left: :r1, right: some(:z), next: 2, .. }
  expect decoded([0x43, 8, 0, 0, 0x80])
    is Op { action: :jump, condition: :below, constant: 0x8000_0008, next: 5, .. }
  expect decoded([0x72, 0x67, 2, 1, 0, 0])
    is Op { action: :load_lane, to: :r2, lane: :high, left: :sp, constant: 0x102, next: 6, .. }
}

test "zeroed memory and a cut-off instruction are faults" {
  expect decoded([0]) fails :illegal_instruction
  expect decoded([0x60, 0, 1, 2, 3]) fails :outside_memory(0)
  expect decoded([]) fails :outside_memory(0)
}
