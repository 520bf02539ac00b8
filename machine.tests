// Puts the code at address 0x40, and starts there in the byte set.
fn machine_with(code: [u8]) -> Machine {
  var image: List<u8> = [0x40]
  image.grow_to(0x40, 0)
  Machine.new(image + code, 256)
}

test "byte code calls word code" {
  var machine = machine_with([0x04, 0x48, 0, 0, 0x80, 0x01])  // call 0x8000_0048; hlt
  machine.write(0x48, u32(0x4700_0000).le_bytes())            // mul r0, r0, r0
  machine.write(0x4c, u32(0x1200_0000).le_bytes())            // ret
  machine.set_register(:r0, 7)
  expect machine.run(1) == :paused and machine.pc() == Target { isa: :word, address: 0x48 }
  expect machine.run(9) == :halted and machine.pc() == Target { isa: :byte, address: 0x45 }
  expect machine.register(:r0) == 49
}

test "a fault says where it happened, and the run can go on once it's mended" {
  var machine = machine_with([0x02, 0xff])
  expect machine.run(9) fails Fault {
    at: Target { isa: :byte, address: 0x41 },
    problem: :illegal_instruction,
  }

  machine.write(0x41, [0x01])
  expect machine.run(9) == :halted
}

test "an image needs a header, and has to fit" {
  expect Machine.new([0; 35]) fails :no_header
  expect Machine.new([0; 65], 64) fails :too_large(65, 64)
  expect Machine.new([0; 64], 64).register(:sp) == 64
}
