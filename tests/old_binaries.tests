// Placing a firm's old binary in a source: word code with `.inst`, and byte code with `.u8`.
import duocore { BadSource, Origin }
import ./helpers { Source, entry_of, link, module_of, run, source_of }

test "a word-code binary that's placed with `.inst` is called as word code" {
  routine = "{each("", ".isa byte / ")}f: .inst 0x39000003, 0x12000000"
  linked = link([("all", ".isa word / .export f / bl f / halt / .u8 9 / {routine}")])
  expect linked.map.value_of("f") == 0x8000_0030 and run(linked).results[0] == 3
}

test "an image can start at an `.inst`, which needs no `.isa`" {
  source = ".inst 0x39000003, 0x10000000"
  linked = link([("all", source)])
  expect entry_of(linked) == 0x8000_0024 and run(linked).results[0] == 3
  expect duocore.assemble(source) == linked.image
}

test "any words are placed as word instructions would be, legal or not" (
  first: u32,
  rest: List<i32>,
  padding: u8,
) {
  (isa, last) = each(("byte", "hlt"), ("word", "halt"))
  operands = ["0x{first.hex(8)}"] + rest.map(number => "{number}")
  start = ".export f / .export last / .isa {isa} / .space {padding} / f:"
  by_number = "{start} .inst {operands.join(", ")} / last: {last}"
  by_name = "{start} .isa word / {"nop / ".repeat(operands.size)}.isa {isa} / last: {last}"
  earlier: Source = ("earlier", ".u8 1")
  linked = link([earlier, ("lib", by_number)])

  // Only the words themselves differ from the `nop`s.
  expected = link([earlier, ("lib", by_name)])
  var image = copy expected.image
  for index, word in [first] + rest.map(number => u32.wrap(number)) {
    address = entry_of(expected) - 0x8000_0000 + u32(4 * index)
    image.store_le32(address, word)
    for byte in address..address + 4 {
      expect linked.map.origin_of(byte) == Origin { module: "lib", line: 5 }
    }
  }

  expect linked.image == image
  expect ["f", "last"].all(name => linked.map.value_of(name) == expected.map.value_of(name))
}

test "`.inst` takes one or more numbers of 32 bits, and nothing else" {
  (operands, mistake) = each(
    ("", "`.inst` doesn't take these operands"),
    ("top", "can't read the operand `top`"),
    ("1, top", "can't read the operand `top`"),
    ("4294967296", "the number has to be from -2147483648 to 4294967295"),
    ("-2147483649", "the number has to be from -2147483648 to 4294967295"),
  )

  lines = "top: .u8 0 / .inst {operands}"
  expect duocore.assemble(source_of(lines)) fails BadSource(bad) and "{bad}" == "line 2: {mistake}"
  expect module_of(lines) fails BadSource(bad) and "{bad}" == "line 2: {mistake}"
}

test "a label on `.u32` is a plain address, even if its words are code" {
  linked = link([("all", ".isa word / .export f / halt / .u8 9 / f: .u32 0x39000003, 0x12000000")])
  expect linked.map.value_of("f") == 41
}

test "a byte-code binary is placed with `.u8`" {
  linked = link([("all", ".isa word / bl f / halt / f: .u8 0x60, 0, 3, 0, 0, 0, 0x03")])
  expect run(linked).results[0] == 3
}
