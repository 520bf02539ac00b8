// The cache of decoded instructions must never show.
import duocore { Isa, Options }
import ../sets/block_cache { recent_size }
import ./helpers { code, load, run_to_halt }

test "a store or a push can change the very next instruction" {
  patch = each("st b, [x+2]", "st bl, [x+2]", "mov sp, x\nadd sp, 6\npush b")
  machine = run_to_halt(".isa byte\nmov x, patched\nmov b, 9\n{patch}\npatched: mov a, 1\nhlt")
  expect machine.register(:r0) == 9
}

test "word code can move a byte jump into the other set" {
  machine = run_to_halt("""
    .isa byte
    gate: jmp first
    first: add a, 1
      jmp patch
    .isa word
    patch: li r4, second
      str r4, [r5+37]  ; The target of the jump at gate.
      b gate
    second: halt
    """)

  expect machine.register(:r0) == 1 and machine.pc().isa == :word
}

test "the same bytes are decoded by whichever set the target selects" {
  machine = run_to_halt("""
    both: .u32 0x39000003, 0x12000000  ; To byte code, `ret`. To word code, `mov r0, 3` and `ret`.
    .isa byte
      mov x, both
      call x
      mov b, a
      or x, 0x80000000
      call x
      hlt
    """)

  expect machine.register(:r1) == 0 and machine.register(:r0) == 3
}

test "the host can replace code that has run, with the last byte of a long write" {
  var machine = load(".space 20\n.isa byte\nspin: jmp spin")
  expect machine.run(5) == :paused
  machine.write(36, [0x01; 21])
  expect machine.run(5) == :halted
}

test "a program that's larger than the cache runs right" {
  set_time_limit(120s)
  var image = duocore.assemble(".isa byte\ntop: sub b, 1\njns body\nhlt\nbody:")
  for _ in 0..1_100_000 { image.extend([0x51, 0x02]) }  // add a, c
  image.extend([0x40, 36, 0, 0, 0])                     // jmp top
  options = Options { arguments: [0, 2, 1, 0], memory_size: image.size }
  expect duocore.run(image, 3_000_000, options).results[0] == 2_200_000
}

test "code that shares a shortcut of the cache is kept apart, before and after a store to it" {
  isa = each(Isa.all)
  machine = run_to_halt(
    """
      .isa byte
        call near
        call far
        call near
        mov x, near
        mov b, 0x10
        st bl, [x+2]
        call far
        call near
        hlt
      near: add a, 1
        ret
        .space {recent_size - 7}
      far: {code(isa, "add a, 0x100\nret", "add r0, r0, 0x100\nret")}
      """,
    memory_size: 2 * recent_size,
  )

  expect machine.register(:r0) == 0x212
}
