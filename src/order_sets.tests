import ./plain
import ./samples { some_order }

const places = 5

// Each step makes a new set from one or two of the earlier ones.
type Step = only(u16) | shift(u8, u16) | join(u8, u8) | join_shifted(u8, u16) | close(u8, u16, u16)

fn shifted_model(model: Set<Order>, shift: Order) -> Set<Order> {
  Set.of(model.map(member => compose(member, shift)))
}

test "it agrees with the built-in Set" (steps: [Step; 12]) {
  every_order = plain.closure([identity], [0x7654_3201, 0x7650_4321])
  var sets = OrderSets.new(places)
  var made: List<(OrderSet, Set<Order>)> = [(sets.only(identity), Set.of([identity]))]
  for step in steps {
    (set, model) = match step {
      :only(seed) => (sets.only(some_order(seed, places)), Set.of([some_order(seed, places)]))
      :shift(pick, seed) => {
        ((old_set, old_model), shift) = (made[Int(pick) % made.size], some_order(seed, places))
        (old_set.shifted(shift), shifted_model(old_model, shift))
      }
      :join(pick, other_pick) => {
        (one, other) = (made[Int(pick) % made.size], made[Int(other_pick) % made.size])
        (sets.union(one.0, other.0), one.1.union(other.1))
      }
      :join_shifted(pick, seed) => {
        ((old_set, old_model), shift) = (made[Int(pick) % made.size], some_order(seed, places))
        joined = sets.union(old_set, old_set.shifted(shift))
        (joined, shifted_model(old_model, shift).union(old_model))
      }
      :close(pick, seed, other_seed) => {
        generators = [some_order(seed, places), some_order(other_seed, places - 1)]
        var group = Group.new()
        for generator in generators { _ = group.add(generator) }
        (old_set, old_model) = made[Int(pick) % made.size]
        (sets.closure(old_set, group), plain.closure(old_model.keys(), generators))
      }
    }

    expect sets.size(set) == model.size
    expect every_order.all(member => sets.has(set, member) == model.has(member))
    made.push((set, model))
  }
}

test "a union isn't worked out again for a shift that differs by a symmetry" {
  var sets = OrderSets.new(6), group = Group.new()
  for generator in [u32(0x7654_3201), 0x7654_0321] { _ = group.add(generator) }
  one = sets.closure(sets.only(identity), group)
  other = one.shifted(0x7645_3210)
  for member in group.members() {
    expect sets.size(sets.union(one, other.shifted(member))) == 48
  }

  expect sets.unions.size == 1
}
