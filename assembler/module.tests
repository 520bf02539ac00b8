import codec
import ./assembler { assemble_module }
import ./linker { link }

// This has every part of a module, and every kind of field.
const sample = """
  .import far
  .export top
  .entry top
  .vector 1, 7
  .isa byte
    int far
    ld a, [b-top]
    .space 3
  .isa word
  top: mov r0, far
    movt r0, far
    li r1, top
    b 36
  """

const shipped_sample = """
  88e41b501d241f4d21df30b68950a9ecff6143666172c26ae143746f7000184482390595441824c04566a703fc013905
  ed82061824c1c59582b5b58de542050083e437949102c7c0fc01c26ae1436661720001071826c1c59582b5b58de54670
  010000000083e437949102c7c02f72c26ae143746f70010208182cc1d6d7030a1830c1c59582b5b58de5440000003983
  e437949102c7c0f9b4c26ae14366617200000b1834c1c59582b5b58de5440000003a83e437949102c7c067e5c26ae143
  66617200000c1838c1c59582b5b58de548000010390000103a83e437949102c7c0badbc26ae143746f7000000d1840c1
  c59582b5b58de5440000008e83e437949102c7c04041c1766b1824006201c1766b076243746f7082390595441830c065
  836143746f70
  """

test "a module that a firm has already shipped can still be read" {
  saved = codec.from_hex(shipped_sample.replace("\n", "")) else panic("it's hex")
  expect Module.from_bytes(saved) == assemble_module(sample)
}

test "a saved `.space` is small, however much it asks for" {
  saved = assemble_module(".space 2147483000").to_bytes()
  expect saved.size < 100
  expect link([("huge", Module.from_bytes(saved))], none, 4096) fails :too_large(4096)
}

// A Module without its rules, which is saved in the same way.
data Forgery {
  end: Int = 40,
  pieces: List<Piece> = [],
  labels: Map<Text, Target> = Map(),
  exports: Set<Text> = Set(),
  imports: Set<Text> = Set(),
  handlers: Map<Int, Value> = Map(),
  first_instruction: Target? = none,
}

Forgery is Bytes

fn is_read(forgery: Forgery) -> Bool {
  _ = Module.from_bytes(bytes.encode(forgery)) catch _ { return false }
  true
}

fn space(address: MemorySize, size: MemorySize) -> Piece {
  Piece { line: 1, address, contents: :space(size) }
}

test "a module whose parts don't agree is refused" {
  expect is_read(Forgery { pieces: [space(36, 2), space(38, 2)] })
  expect not is_read(Forgery { pieces: [space(36, 3), space(38, 2)] })
  expect not is_read(Forgery { pieces: [space(each(35, 39), 2)] })
  expect not is_read(Forgery { end: each(35, 0x8000_0000) })
  expect not is_read(Forgery { exports: Set.of(["top"]) })
  expect not is_read(Forgery { handlers: Map.of_pairs([(8, Value.number(0))]) })
  outside = Target.from_bits(each(35, 41, 0xffff_ffff))
  expect not is_read(Forgery { labels: Map.of_pairs([("top", outside)]) })
  expect not is_read(Forgery { first_instruction: outside })
}

test "no change to one byte of a saved module makes reading or linking panic" {
  saved = assemble_module(sample.replace("int far", "nop")).to_bytes()
  other = assemble_module(".export far\nfar:")
  var links = 0
  for at in 0..saved.size {
    for byte in 0..256 {
      var damaged = copy saved
      damaged[at] = u8(byte)
      module = Module.from_bytes(damaged) catch _ { continue }
      linked = link([("other", other), ("damaged", module)], none, 200) catch _ { continue }
      expect linked.image.size == module.end + 4 <= 200
      links += 1
    }
  }

  expect links > saved.size
}
