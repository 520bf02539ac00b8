import ../tests/helpers { source_of }
import ./linker { link }

test "a label carries the set of the instruction that follows it, and one on data is an address" {
  image = assemble("""
    .u32 first, second, numbers, end
    .isa byte
    first: nop  ; A comment: not a label.
    second:
    .isa word
      b first
    numbers: .u8 1, -1
      .space 3
    end:
    """)

  start = u32(header_size + 16)
  expect image.load_le32(0) == start
  expect image[header_size..start].load_le32s(word => word)
    == [start, 0x8000_0004 + start, start + 8, start + 13]
  expect image[start..] == [0x02, 0, 0, 0, 0xfc, 0xff, 0x7f, 0x8e, 1, 0xff, 0, 0, 0]
}

test "the entry can be anywhere" {
  image = assemble(".entry main\n.isa word\nnop\nmain:\tldr\tr0 , [ sp + 4 ] \r\nhalt ")
  expect image.load_le32(0) == 0x8000_0004 + header_size
}

fn complaint(source: Str) -> Text {
  _ = assemble(source) catch bad { return "{bad}" }
  "accepted"
}

test complaint {
  ""                    => "line 1: the source has no instruction to start at, and no `.entry`"
  "nop"                 => "line 1: choose an instruction set first, with `.isa byte` or `.isa word`"
  ".isa thumb"          => "line 1: can't read the operand `thumb`"
  ".org 4"              => "line 1: there's no directive `.org`"
  ".u32"                => "line 1: `.u32` doesn't take these operands"
  ".vector 8, 0"        => "line 1: the number has to be from 0 to 7"
  ".isa byte\nint 8"    => "line 2: the number has to be from 0 to 7"
  ".u8 256"             => "line 1: the number has to be from -128 to 255"
  ".isa byte\njmp away" => "line 2: there's no label `away`"
  ".isa byte\nhalt"     => "line 2: there's no `halt` in this instruction set"
  ".isa word\npush x"   => "line 2: only the other instruction set has the name `x`"
  "r4: .u8 0"           => "line 1: `r4` can't be a label's name"
  "top:\ntop:"          => "line 2: `top` is defined twice"
  "top: .u8 0\ntop:"    => "line 2: `top` is defined twice"
  ".entry 1\n.entry 2"  => "line 2: `.entry` is defined twice"
}

test "an index register isn't blamed on the other set" {
  expect complaint(".isa word\nldr r0, [r1+r2]")
    == "line 2: `r2` is a register, but only a number or a label can go here"
}

const byte_names = "a b c d x y z sp al bl cl dl ah bh ch dh"
const word_names = "r0 r1 r2 r3 r4 r5 r6 r7 r8 r9 r10 r11 r12 r13 r14 sp"

test "a name is blamed on the other set just when it's theirs alone, and a register could go there" {
  (isa, own_names, load) = each(("byte", byte_names, "ld a"), ("word", word_names, "ldr r0"))
  name = each("{byte_names} {word_names}".words().map(word => Text(word)))
  is_foreign = not own_names.words().has(name)
  for line in ["push {name}", "mov sp, {name}", "{load}, [{name}]", "{load}, [{name}+4]"] {
    expect complaint(".isa {isa}\n{line}").contains("other instruction set") == is_foreign
  }

  for line in [
    "{load}, [sp+{name}]",
    "{load}, [sp-{name}]",
    ".u32 0, {name}",
    ".entry {name}",
    ".vector 0, {name}",
  ] {
    expect complaint(".isa {isa}\n{line}")
      == "line 2: `{name}` is a register, but only a number or a label can go here"
  }
}

test "a missing label isn't reported as a number that's out of range" {
  expect complaint(".isa byte\nint timer") == "line 2: there's no label `timer`"
  expect complaint("total: .space 40000\n.isa word\nmov r0, totl")
    == "line 3: there's no label `totl`"
}

// Every kind of place that takes a value, which is written as a `?`.
const value_places: List<(Text, Text)> = [
  ("byte", "int ?"),
  ("byte", "call ?"),
  ("byte", "add a, ?"),
  ("byte", "ld a, [b+?]"),
  ("byte", "st al, [b-?]"),
  ("word", "swi ?"),
  ("word", "mov r0, ?"),
  ("word", "movt r0, ?"),
  ("word", "li r0, ?"),
  ("word", "cmp r0, ?"),
  ("word", "adds r0, r1, ?"),
  ("word", "ldr r0, [r1+?]"),
  ("word", "strb r0, [r1-?]"),
  ("word", "bcc ?"),
  ("word", "bl ?"),
  ("word", ".u32 ?"),
  ("word", ".entry ?"),
  ("word", ".vector 0, ?"),
]

test "a label is judged by its own value alone, wherever it's used" {
  (isa, place) = each(value_places)

  // These put the place on each side of what a signed half, an unsigned one and a branch can hold.
  padding = each(0, 0x8000, 0x1_0000, 0x40_0004)
  source = "early: .space {padding}\n.isa {isa}\n{place}\nnop\nlate:"
  expect complaint(source.replace("?", "missing")) == "line 3: there's no label `missing`"

  end = padding + assemble(".isa {isa}\n{place.replace("?", "0")}\nnop").size
  for (label, value) in [("early", header_size), ("late", end)] {
    (by_label, by_number) = (source.replace("?", label), source.replace("?", "{value}"))
    expect complaint(by_label) == complaint(by_number)
    if complaint(by_number) == "accepted" { expect assemble(by_label) == assemble(by_number) }
  }
}

test "an image's source may export, but has nothing to import from" {
  expect assemble(".export top\n.isa word\ntop: b top") == assemble(".isa word\ntop: b top")
  expect complaint(".entry 0\n.export top") == "line 2: there's no label `top` to export"
  expect complaint(".entry 0\n.import top")
    == "line 2: only a module can import `top`, so use assemble_module and link"
}

fn module_complaint(source: Str) -> Text {
  _ = assemble_module(source) catch bad { return "{bad}" }
  "accepted"
}

test module_complaint {
  ""                                   => "accepted"
  "top: .export top\n.export top"      => "accepted"
  ".u32 far\n.import far\n.import far" => "accepted"
  "\n.export top\n.export top"         => "line 2: there's no label `top` to export"
  ".import top\n.export top"           => "line 2: there's no label `top` to export"
  "top:\n.import top"                  => "line 2: `top` is imported, but it's defined here"
  "\n.import top\ntop: .u8 0"          => "line 2: `top` is imported, but it's defined here"
  ".u32 one\n.export two"              => "line 1: there's no label `one`"
  ".export r4"                         => "line 1: `r4` can't be a label's name"
  ".import 12"                         => "line 1: `12` can't be a label's name"
  ".export"                            => "line 1: `.export` doesn't take these operands"
  ".import one, two"                   => "line 1: `.import` doesn't take these operands"
  ".entry 1\n.entry 1"                 => "line 2: `.entry` is defined twice"
  ".vector 3, 1\n.vector 3, 1"         => "line 2: `.vector 3` is defined twice"
  ".isa word\nmov r0, 0x8000"          => "line 2: the number has to be from -32768 to 32767"
  ".isa word\nb 0x800000"              => "accepted"
}

// Returns what `assemble` says, and then what `assemble_module` does.
fn both_complaints(lines: Str) -> (Text, Text) {
  (complaint(source_of(lines)), module_complaint(source_of(lines)))
}

test "of two mistakes in names, an image and a module may report different ones" {
  expect both_complaints(".isa word / b nowhere / .export gone")
    == ("line 3: there's no label `gone` to export", "line 2: there's no label `nowhere`")
  expect both_complaints(".u32 nowhere")
    == (
      "line 2: the source has no instruction to start at, and no `.entry`",
      "line 1: there's no label `nowhere`",
    )

  no_frob = "line 3: there's no `frob` in this instruction set"
  expect both_complaints(".isa word / b nowhere / frob") == (no_frob, no_frob)
}

test "an image judges a label's value as soon as it's known, and a module never does" {
  too_large = "the number has to be from -32768 to 32767"
  no_frob = "there's no `frob` in this instruction set"
  expect both_complaints(".space 40000 / back: .u8 0 / .isa word / mov r0, back / frob")
    == ("line 4: {too_large}", "line 5: {no_frob}")
  expect both_complaints(".isa word / mov r0, late / frob / .space 40000 / late:")
    == ("line 3: {no_frob}", "line 3: {no_frob}")
  expect both_complaints(".isa word / mov r0, late / b nowhere / .space 40000 / late:")
    == ("line 2: {too_large}", "line 3: there's no label `nowhere`")
}

test "a module's labels have to be defined or imported, but needn't fit yet" {
  (isa, place) = each(value_places)
  source = "own: .space 0x800000\n.isa {isa}\n{place}\n.import theirs"
  expect module_complaint(source.replace("?", each("own", "theirs"))) == "accepted"
  expect module_complaint(source.replace("?", "missing")) == "line 3: there's no label `missing`"
}

test "a module that's linked alone is accepted just if its source assembles, and gives that image" {
  (isa, place) = each(value_places)
  padding = each(0, 0x8000, 0x1_0000)
  value = each("early", "code", "late", "5", "0x800000")
  source = "early: .space {padding}\n.isa {isa}\n{place.replace("?", value)}\ncode: nop\nlate:"
  linked = some(link([("only", assemble_module(source))], none, 1 << 20).image) catch _ { none }
  expect linked == (some(assemble(source)) catch _ { none })
}
