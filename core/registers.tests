test "the views share five registers, and every register is in a view" {
  expect Register.all.filter(r => can_name(:byte, r) and can_name(:word, r))
    == [:r0, :r1, :r2, :r3, :sp]
  expect Register.all.all(r => can_name(:byte, r) or can_name(:word, r))
  expect ByteRegister.all.all(name => can_name(:byte, name.register))
}

test "a lane is one byte of a shared register" {
  var registers = Registers.new()
  registers.set(:r1, 0x1122_3344)
  expect registers.get_lane(:r1, :low) == 0x44 and registers.get_lane(:r1, :high) == 0x33
  registers.set_lane(:r1, :high, 0xaa)
  expect registers.get(:r1) == 0x1122_aa44
  registers.set_lane(:r1, :low, 0xbb)
  expect registers.get(:r1) == 0x1122_aabb
}
