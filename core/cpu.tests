import ./isa { Isa }

fn cpu_in(isa: Isa) -> Cpu { Cpu.new(Memory.new(128), Target { isa, address: 40 }) }

test "a return resumes in the caller's set" {
  caller = each(Isa.all)
  callee = Target { isa: each(Isa.all), address: 80 }
  var cpu = cpu_in(caller)
  expect cpu.execute(Op { action: :call, constant: callee.bits(), next: 44 }) == :elsewhere
  expect cpu.pc == callee and cpu.registers.get(:sp) == 124
  expect cpu.execute(Op { action: :return_from_call, next: 84 }) == :elsewhere
  expect cpu.pc == Target { isa: caller, address: 44 } and cpu.registers.get(:sp) == 128
}

test "a branch that isn't taken stays in its own set" {
  var cpu = cpu_in(:byte)
  expect cpu.execute(Op { action: :jump, condition: :equal, constant: 0x8000_0050, next: 45 })
    == :onward
  expect cpu.pc == Target { isa: :byte, address: 45 }
}

test "a call with no room on the stack changes nothing" {
  var cpu = cpu_in(:word)
  cpu.registers.set(:sp, 3)
  before = copy cpu
  expect cpu.execute(Op { action: :call, constant: 80, next: 44 }) fails :outside_memory(
    0xffff_ffff
  )
  expect cpu == before
}

test "a return only reaches the host from where its call pushed, and then it's no crossing" {
  var cpu = cpu_in(each(Isa.all))
  cpu.push(host_return)
  return_at: u32? = each(none, some(120), some(124), some(128))
  cpu.host_call = return_at.map(at => HostCall { return_at: at, stack: none })
  flow = cpu.execute(Op { action: :return_from_call, next: 44 })
  if return_at == 124 {
    expect flow == :returned and cpu.tally == tally.empty()
  } else {
    expect flow == :elsewhere and cpu.pc.bits() == host_return
  }
}
