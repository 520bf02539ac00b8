import duocore { BadLink, BadModule, Fault, Machine, Module, Origin, Report, Target }
import ./helpers { Source, entry_of, link, module_of, run }

const app: Source =
  ("app", ".import pick / .export main / .isa byte / main: cmp a, b / call pick / done: hlt")

const lib: Source = ("lib", ".export pick / .isa word / pick: bhs done / mov r0, r1 / done: ret")
const numbers: Source = ("table", ".export first / .export end / first: .u32 1, 2, 3 / end:")

const reader: Source = (
  "reader",
  ".import first / .import end / .isa word / mov r1, first / li r2, end / ldr r0, [r1+4] / halt",
)

const clock: Source = ("clock", ".vector 2, tick / .isa word / tick: adds r3, r3, 1 / rfe")

test "byte code calls another module's word code, and each has its own `done`" {
  linked = link([app, lib])
  expect linked.image.size == 60
  expect linked.map.value_of("main") == 36 and linked.map.value_of("pick") == 0x8000_0030
  expect linked.map.value_of("done") is none
  expect run(linked, 3, 8) is Report { results: [8, 8, 0, 0], crossing_cycles: 7, .. }
  expect link([app, lib], limit: 60) == linked
  expect link([app, lib], limit: 59) fails :too_large(59)
}

test "the host may name the entry" {
  linked = link([lib, app], "main")
  expect linked.map.value_of("pick") == 0x8000_0024 and linked.map.value_of("main") == 52
  expect entry_of(linked) == 52
  expect run(linked, 3, 8) is Report { results: [8, 8, 0, 0], crossing_cycles: 7, .. }
  expect entry_of(link([lib, app])) == 0x8000_0024
}

test "a label belongs to whatever is placed next, even if that's empty" {
  end = each("end:", "end: .space 0")
  linked = link([("all", ".export end / .u8 1 / {end} / .isa word / halt")])
  expect linked.map.value_of("end") == if end == "end:" { 0x8000_0028 } else { 37 }
}

test "an empty module is placed like any other" {
  first: Source = ("first", ".isa byte / hlt")
  second: Source = ("second", ".export last / .isa byte / last: hlt")
  empty: Source = ("empty", "")
  expect link([first, second]).map.value_of("last") == 44
  expect link([empty, first, second]).map.value_of("last") == 48
  expect link([first, empty, second]).map.value_of("last") == 48
  expect link([first, empty]).image.size == 44
}

test "whether a label fits depends on where its module lands" {
  expect entry_of(link([numbers, reader])) == 0x8000_0034
  expect run(link([numbers, reader])).results == [2, 36, 48, 0]
  expect run(link([("pad", ".space 32724"), numbers, reader])).results == [2, 32764, 32776, 0]
  expect link([("pad", ".space 32725"), numbers, reader]) fails :does_not_fit("first", "reader", 4)
}

test "a branch to a number goes there, wherever its module lands" {
  linked = link([("stop", ".isa byte / hlt"), ("go", ".entry go / .isa word / go: b 36")])
  expect entry_of(linked) == 0x8000_002c
  var machine = Machine.new(linked.image)
  expect machine.run(99) == :halted
  expect machine.pc() == Target { isa: :byte, address: 36 }
  expect machine.tally().crossing_cycles() == 3

  far: Source = ("far", ".isa word / b 0x410000")
  expect link([far]) fails :out_of_reach("0x410000", "far", 2)
  expect link([("pad", ".space 0x10000"), far]) succeeds
}

test "code that runs off its module faults, and the map traces each byte" {
  linked = link([("stray", ".isa byte / nop"), lib])
  expect run(linked) fails Fault(fault)
    and fault == Fault { at: Target { isa: :byte, address: 37 }, problem: :illegal_instruction }
  expect linked.map.origin_of(36) == Origin { module: "stray", line: 2 }
  expect linked.map.origin_of(each(48, 51, 0x8000_0030)) == Origin { module: "lib", line: 4 }
  expect linked.map.origin_of(each(35, 37, 43, 56)) is none
}

test "the map covers data and `.space`, but not alignment" {
  map = link([("all", ".u8 1 / .space 0 / .space 1 / .isa word / li r0, 1 / .u32 1, 2")]).map
  lines = List.filled_by(22, offset => map.origin_of(u32(35 + offset))?.line else 0)
  expect lines == [0, 1, 3, 0, 0, 5, 5, 5, 5, 5, 5, 5, 5, 6, 6, 6, 6, 6, 6, 6, 6, 0]
  expect map.origin_of(36)?.text() == "line 1 of `all`"
}

test "one module may handle another's interrupt" {
  user: Source = ("user", ".isa byte / cmp a, b / int 2 / jb low / hlt / low: mov c, 1 / hlt")
  expect run(link([user, clock]), 3, 8) is Report { results: [3, 8, 1, 1], crossing_cycles: 6, .. }
  expect link([user, clock, ("timer", clock.1)]) fails :two_handlers(2, "clock", "timer")
}

test "an import needs exactly one export, within reach" {
  expect link([app]) fails :import_not_exported("pick", "app")
  expect link([app, lib, ("other", lib.1)]) fails :exported_twice("pick", "lib", "other")
  caller: Source = ("caller", ".import pick / .isa word / bl pick / halt")
  expect link([caller, ("pad", ".space 5000000"), lib]) fails :out_of_reach("pick", "caller", 3)
}

test "a private label is its module's own, whatever the others export" {
  rival: Source = ("rival", ".isa byte / call pick / hlt / pick: mov a, 5 / ret")
  expect run(link([rival, lib])).results[0] == 5
  expect link([("nosy", ".import done"), lib]) fails :import_not_exported("done", "nosy")
}

test "the host's entry overrides every `.entry`" {
  expect entry_of(link([lib, ("one", ".entry 1"), ("two", ".entry 2")], "pick")) == 0x8000_0024
  expect entry_of(link([numbers], "end")) == 48
}

test "the limit covers the header, and the largest memory is one too" {
  expect link([("only", ".entry 0")], limit: 36).image.size == 36
  expect link([("only", ".entry 0")], limit: 35) fails :too_large(35)
  expect link([("pad", ".space 2147483600"), lib]) fails :too_large(0x7fff_ffff)
}

fn complaint(sources: [Source], entry: Str? = none) -> Text {
  _ = link(sources, entry, limit: 100) catch BadLink(bad) { return "{bad}" }
  "linked"
}

test "each refusal has its own message" {
  expect complaint([lib, ("lib", "")]) == "two modules are named `lib`"
  expect complaint([lib, ("other", lib.1)]) == "`lib` and `other` both export `pick`"
  expect complaint([app]) == "`app` imports `pick`, which nobody exports"
  expect complaint([lib], "done") == "the entry is `done`, which nobody exports"
  expect complaint([("one", ".entry 0"), ("two", ".entry 0")])
    == "`one` and `two` both have an `.entry`"
  expect complaint([clock, ("timer", ".vector 2, 0")])
    == "`clock` and `timer` both have a handler for interrupt 2"
  expect complaint([numbers]) == "no module has an instruction to start at, or an `.entry`"
  expect complaint([]) == complaint([numbers])
  expect complaint([("one", ".isa byte / top: int top")])
    == "line 2 of `one`: `top` doesn't fit its field"
  expect complaint([("one", ".isa word / b 0x800000")])
    == "line 2 of `one`: `0x800000` is out of a branch's reach"
  expect complaint([lib, ("pad", ".space 49")]) == "the image doesn't fit in max_image_size (100)"
}

test "only exactly one whole module can be read" {
  saved = module_of(lib.1).to_bytes()
  for size in 0..saved.size { expect Module.from_bytes(saved[..size]) fails BadModule {} }
  for extra in 0..256 {
    expect Module.from_bytes(saved + [u8(extra)]) fails BadModule {}
  }

  expect Module.from_bytes(saved + saved) fails BadModule {}
  expect Module.from_bytes(link([app, lib]).image) fails BadModule {}
  expect "{BadModule {}}" == "the bytes aren't exactly one whole module"
}
