import ./plain
import ./samples { some_order }

fn group_of(generators: [Order]) -> Group {
  var group = Group.new()
  for generator in generators { _ = group.add(generator) }
  group
}

test "it has just the orders that its generators make" (seeds: [u16; 3], others: List<u16>) {
  generators = seeds.map(seed => some_order(seed, 6))
  group = group_of(generators)
  expected = plain.closure([identity], generators)
  expect group.size == expected.size and group.members().sorted() == expected.keys().sorted()
  for other in others.map(seed => some_order(seed, 6)) {
    expect group.has(other) == expected.has(other)
    leader = group.leader(other)
    expect expected.has(compose(inverse(other), leader))
    expect generators.all(generator => group.leader(compose(other, generator)) == leader)
  }
}

test "a swap and a rotation make every order of eight" {
  expect group_of([0x7654_3201, 0x0765_4321]).size == 40_320
}

test "rotations of three and of seven make only the even orders" {
  group = group_of([0x7654_3021, 0x1765_4320])
  expect group.size == 20_160 and not group.has(0x7654_3201)
}
