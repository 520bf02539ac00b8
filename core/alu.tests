test "the sets see opposite carries after a subtraction" {
  flags = subtract(1, 2, false).flags
  expect flags.carry(:byte) and not flags.carry(:word)
  expect flags.status(:byte) == 0x83 and flags.status(:word) == 0x8800_0000
}

test "the sets see the same carry after an addition" {
  flags = add(0x8000_0000, 0x8000_0000, false).flags
  expect flags.carry(:byte) and flags.carry(:word)
  expect flags.status(:byte) == 0x841 and flags.status(:word) == 0x7000_0000
}

expect add(0x7fff_ffff, 0, true).flags.overflow
expect subtract(0x8000_0000, 0, true).flags.overflow
expect shift_left(3, 63).value == 0x8000_0000
expect shift_right(0x8000_0000, 31).value == 1
expect shift_right_signed(0x8000_0000, 31).value == 0xffff_ffff
