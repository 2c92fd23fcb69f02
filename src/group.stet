// All the orders that can be made by composing some given ones. There may be 40,320 of them, so
// they're kept as a chain of stabilizers, as in Knuth's "Efficient representation of perm groups".
import ./maze { max_marbles }
import ./order { Order, Place, at, compose, identity, inverse }

// No order is all zeros.
const absent: Order = 0

// `steps[k][j]` is a member that leaves the places before k alone, and has j in place k. Every
// member is one step from each level, composed. `generators[k]` make up level k and those after it.
pub type Group {
  pub readonly size: Int = 1,
  steps: Steps = first_steps(),
  inverses: Steps = first_steps(),
  generators: List<(Place, Order)> = [],
}

type Steps = [[Order; max_marbles]; max_marbles]

fn first_steps() -> Steps {
  var steps = [[absent; max_marbles]; max_marbles]
  for level in 0..max_marbles { steps[level][level] = identity }
  steps
}

// It holds only the identity.
pub fn Group.new() -> Group { Group {} }

pub fn Group.bytes_kept(self) -> Int { 8 * max_marbles * max_marbles + 16 * @generators.size }

pub fn Group.has(self, member: Order) -> Bool {
  var rest = member
  for level in 0..max_marbles {
    if rest == identity { break }
    if at(rest, level) == level { continue }
    undo = @inverses[level][at(rest, level)]
    if undo == absent { return false }
    rest = compose(undo, rest)
  }

  true
}

// Returns whether the test holds for enough members to make all the others.
pub fn Group.all_generators(self, test: fn(Order) -> Bool) -> Bool {
  @generators.all(((level, generator)) => level > 0 or test(generator))
}

// Adds an order and all that follows from it, and returns whether the group grew.
pub fn Group.add(edit self, member: Order) -> Bool { @add_generator(0, member) }

fn Group.add_generator(edit self, level: Int, generator: Order) -> Bool {
  if @has(generator) { return false }
  @generators.push((level, generator))
  for step in copy @steps[level] {
    if step != absent { @add_step(level, compose(generator, step)) }
  }

  true
}

fn Group.add_step(edit self, level: Place, step: Order) {
  undo = @inverses[level][at(step, level)]
  if undo != absent {
    _ = @add_generator(level + 1, compose(undo, step))
    return
  }

  choices = @steps[level].count(known => known != absent)
  @size = @size / choices * (choices + 1)
  @steps[level][at(step, level)] = step
  @inverses[level][at(step, level)] = inverse(step)
  for index in 0..@generators.size {
    (generator_level, generator) = @generators[index]
    if generator_level == level { @add_step(level, compose(generator, step)) }
  }
}

pub fn Group.members(self) -> List<Order> {
  var members: List<Order> = [identity]
  for level in reverse @steps {
    members = level
      .filter(step => step != absent)
      .flat_map(step => members.map(member => compose(step, member)))
  }

  members
}

// Picks one of the orders `compose(first, member)`, and picks the same if it's given any of them.
pub fn Group.leader(self, first: Order) -> Order {
  var leader = first
  for level in 0..max_marbles - 1 {
    var best = level
    for place in level + 1..max_marbles {
      if @steps[level][place] != absent and at(leader, place) < at(leader, best) { best = place }
    }

    if best != level { leader = compose(leader, @steps[level][best]) }
  }

  leader
}
