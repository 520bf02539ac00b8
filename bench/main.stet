// Times the processor on a few kinds of code.
import duocore { Machine, Options }

const byte_loop = """
  .isa byte
  top: add b, a
    xor c, b
    st c, [x+4096]
    shl c, 3
    ld d, [x+4096]
    add x, 4
    and x, 0xfff
    sub a, 1
    jne top
    hlt
  """

const word_loop = """
  .isa word
  top: add r1, r1, r0
    eor r2, r2, r1
    str r2, [r4+4096]
    lsl r2, r2, 3
    ldr r3, [r4+4096]
    add r4, r4, 4
    and r4, r4, 0xfff
    subs r0, r0, 1
    bne top
    halt
  """

const crossing_calls = """
  .isa byte
  top: cmp a, 1000
    call count
    sub a, 1
    jne top
    hlt
  .isa word
  count: adc r1, r1, 0
    ret
  """

const crossing_interrupts = """
  .vector 0, handler
  .isa word
  top: swi 0
    subs r0, r0, 1
    bne top
    halt
  .isa byte
  handler: add b, 1
    iret
  """

const self_modifying = """
  .isa byte
    mov x, patched
  top: st a, [x+2]
  patched: add b, 0
    sub a, 1
    jne top
    hlt
  """

// A loop around 20,000 short runs of code, each of which branches to the next.
fn sprawling() -> Text {
  var source = ".isa word\ntop:"
  for n in 0..20_000 {
    source.add(" add r1, r1, r0\neor r2, r2, r1\nlsr r3, r2, 1\nb at{n}\nat{n}:")
  }

  source + " subs r0, r0, 1\nbne top\nhalt"
}

fn time(name: Str, source: Str, passes: u32) {
  image = duocore.assemble(source)
  start = Clock.monotonic()
  tally = duocore.run(image, 1 << 40, Options { arguments: [passes, 0, 0, 0] }).tally
  seconds = (Clock.monotonic() - start).float_seconds()
  millions = F64(tally.instructions(:byte) + tally.instructions(:word)) / 1e6
  Console.print(
    "{name.pad_end(20)} {(millions / seconds).to_fixed(0).pad_start(5)} million instructions a second"
  )
}

fn time_host_calls(count: Size) {
  var machine = Machine.new(duocore.assemble(".isa word\nadd r0, r0, r1\nret")), sum: u32 = 0
  start = Clock.monotonic()
  for _ in 0..count {
    sum = machine.call(machine.pc().bits(), 2, [sum, 1, 0, 0]).results[0]
  }

  nanoseconds = (Clock.monotonic() - start).float_seconds() * 1e9 / F64(sum)
  Console.print("{"the host's calls".pad_end(20)} {nanoseconds.to_fixed(0).pad_start(5)} ns each")
}

fn main() {
  time("byte code", byte_loop, 20_000_000)
  time("word code", word_loop, 20_000_000)
  time("crossing calls", crossing_calls, 20_000_000)
  time("crossing interrupts", crossing_interrupts, 20_000_000)
  time("320 KB of code", sprawling(), 1000)
  time("self-modifying", self_modifying, 5_000_000)
  time_host_calls(5_000_000)
}
