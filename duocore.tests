const larger_of_two = """
  .isa byte
    cmp a, b
    call pick
    hlt
  .isa word
  pick: bhs done
    mov r0, r1
  done: adds r2, r0, 1
    ret
  """

test "a run returns its results and what its crossings cost" {
  report = run(assemble(larger_of_two), 99, Options { arguments: [3, 8, 0, 5] })
  expect report.results == [8, 8, 9, 5]
  expect report.tally.instructions(:byte) == 2 and report.tally.instructions(:word) == 4
  expect report.tally.crossings(:word, :call) == 1
    and report.tally.crossings(:byte, :return_from_call) == 1
  expect report.tally.flag_translations == 1 and report.crossing_cycles == 6
}

test "the caller sets the prices" {
  image = assemble("""
    .vector 0, handler
    .isa byte
      cmp a, b
      int 0
      call nearby
    nearby: jne done
      add a, 1
      jmp done
    .isa word
    handler: adds r4, r4, 1
      rfe
    done: halt
    """)

  prices = Prices { into_byte: 100, into_word: 10, flag_translation: 1 }
  report = run(image, 99, Options { prices })

  // The comparison is translated for the handler, but not when it's restored.
  expect report.crossing_cycles == 121
  expect Cause.all.map(cause => report.tally.crossings(:word, cause)) == [1, 0, 0, 1, 0]
  expect Cause.all.map(cause => report.tally.crossings(:byte, cause)) == [0, 0, 0, 0, 1]
}

fn complaint(image: [u8]) -> Text {
  _ = run(image, 99, Options { memory_size: 64 }) catch failure { return "{failure}" }
  "halted"
}

test complaint {
  []                                    => "the image is too short to have a header"
  [0; 65]                               => "the image has 65 bytes, but memory_size is 64"
  [0; 36]                               => "byte code at 0x0000: illegal instruction"
  assemble(".isa byte\nspin: jmp spin") => "the program didn't halt within max_instructions (99)"
  assemble(".isa byte\njmp 0x80000002") => "word code at 0x0002: the address isn't a multiple of 4"
  assemble(".isa word\nrfe")            => "word code at 0x0024: there's no interrupt to exit from"
  assemble(".isa word\nswi 1")          => "word code at 0x0028: interrupt 1 has no handler"
}

expect complaint(assemble(".isa word\nret"))
  == "word code at 0x0024: an access at 0x0040 goes past the end of memory"

test "an image may fill max_image_size, and the line that would pass it is refused" {
  last_line = each(".space 9", ".u8 1, 2", ".u32 1, 2", "add a, 1", "nop\n.isa word\nli r0, 1")
  source = ".isa byte\nnop\n{last_line}"
  image = assemble(source)
  expect assemble(source, image.size) == image
  expect assemble(source, image.size - 1) fails BadSource { line, mistake }
    and line == source.lines().size
    and mistake == :image_too_large(image.size - 1)

  // A module is measured as if it were linked alone.
  expect assemble_module(source, image.size) succeeds
  expect assemble_module(source, image.size - 1) fails BadSource(bad)
    and bad == BadSource { line: source.lines().size, mistake: :image_too_large(image.size - 1) }
}

test "a limit needs room for the header, and stops the largest `.space`" {
  expect assemble(".entry 0", header_size).size == header_size
  expect assemble(".entry 0", each(0, header_size - 1)) fails BadSource {
    line: 1,
    mistake: :image_too_large(_),
  }

  message = "{assemble(".entry 0\n.space 2147483000", 4096).size}" catch bad { "{bad}" }
  expect message == "line 2: the image doesn't fit in max_image_size (4096)"
}
