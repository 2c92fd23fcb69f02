// Sets of orders, for counting arrangements without visiting them. The same few sets turn up again
// and again with their places shuffled, so each is stored once, and each union is worked out once.
import sorted/numbers
import ./group { Group }
import ./maze { max_marbles }
import ./order { Order, compose, identity, inverse }

// It stands for `compose(member, shift)`, for each member of a stored set.
pub type OrderSet { stored: u32, pub readonly shift: Order }

// The set of all orders is so common that it has no list.
const everything: u32 = 0

// A set of fewer members is quicker to go through than to search for symmetries.
const min_symmetric_size = 16
const symmetry_trials = 32

// What a map takes for an entry, with its index and its spare room.
const bytes_per_stored_set = 128
const bytes_per_union = 48

// Each stored set is a sorted list, with a group of orders that it's known to be unchanged by
// composing with. That may not be all of them, since it only serves to save work.
pub type OrderSets {
  order_count: Int,
  stored: Map<List<Order>, Box<Group>?>,
  unions: Map<(u32, u32, Order), u32> = Map(),
  pub readonly bytes_held: Int = 0,
}

pub fn OrderSets.new(marble_count: Int) -> OrderSets {
  OrderSets { order_count: order.count(marble_count), stored: Map.of_pairs([([], none)]) }
}

pub fn OrderSets.only(edit self, member: Order) -> OrderSet {
  OrderSet { stored: @store([identity]), shift: member }
}

pub fn OrderSets.everything(self) -> OrderSet { OrderSet { stored: everything, shift: identity } }

pub fn OrderSet.is_everything(self) -> Bool { @stored == everything }

// Returns the set with each member composed with `shift`.
pub fn OrderSet.shifted(self, shift: Order) -> OrderSet {
  OrderSet { ..self, shift: compose(@shift, shift) }
}

pub fn OrderSets.size(self, set: OrderSet) -> Int {
  if set.is_everything() { @order_count } else { @stored.key_at(set.stored).size }
}

pub fn OrderSets.has(self, set: OrderSet, member: Order) -> Bool {
  set.is_everything() or is_among(@stored.key_at(set.stored), compose(member, inverse(set.shift)))
}

pub fn OrderSets.bytes_kept(self) -> Int {
  var bytes = 16 * @unions.size
  for members, symmetries in @stored {
    bytes += 4 * members.size + (symmetries?.bytes_kept() else 0)
  }

  bytes
}

pub fn OrderSets.union(edit self, one: OrderSet, other: OrderSet) -> OrderSet {
  (large, small) = if @size(one) >= @size(other) { (one, other) } else { (other, one) }
  if large.is_everything() or large == small { return large }

  // Shifts that differ only by one of the small set's symmetries give the same union.
  var unshift = compose(large.shift, inverse(small.shift))
  if @stored.value_at(small.stored) is some(symmetries) { unshift = symmetries.leader(unshift) }
  key = (large.stored, small.stored, unshift)
  stored = @unions.get(key) else {
    shift = inverse(unshift)
    var added = composed(@stored.key_at(small.stored), shift)
    keep_missing(edit added, @stored.key_at(large.stored))
    joined = if added.is_empty() {
      large.stored
    } else {
      @store(added + @stored.key_at(large.stored))
    }

    @unions[key] = joined
    @bytes_held += bytes_per_union
    joined
  }

  OrderSet { stored, shift: large.shift }
}

// Returns the set with each member composed with each member of the group.
pub fn OrderSets.closure(edit self, set: OrderSet, group: Group) -> OrderSet {
  if set.is_everything() or group.size == 1 { return set }
  if group.size == @order_count { return @everything() }
  if @stored.value_at(set.stored) is some(symmetries) {
    unshift = inverse(set.shift)
    if group.all_generators(loop_order => {
      symmetries.has(compose(compose(set.shift, loop_order), unshift))
    }) {
      return set
    }
  }

  var leaders = @stored.key_at(set.stored).map(member => group.leader(compose(member, set.shift)))
  numbers.sort_u32s(edit leaders)
  leaders.dedup()
  if leaders.size * group.size == @size(set) { return set }
  in_group = group.members()
  members = leaders.flat_map(leader => in_group.map(member => compose(leader, member)))
  OrderSet { stored: @store(members, group), shift: identity }
}

// The members may be repeated. The group holds symmetries that are already known.
fn OrderSets.store(edit self, take members: List<Order>, known: Group = Group.new()) -> u32 {
  numbers.sort_u32s(edit members)
  members.dedup()
  if members.size == @order_count { return everything }
  if @stored.position(members) is some(position) { return u32(position) }
  symmetries = if members.size < min_symmetric_size {
    none
  } else {
    some(Box.of(find_symmetries(members, known)))
  }

  @bytes_held += bytes_per_stored_set + 4 * members.size + (symmetries?.bytes_kept() else 0)
  @stored.put(members, symmetries)
  u32(@stored.size - 1)
}

// A symmetry takes the first member to another, so this tries some of those.
fn find_symmetries(members: [Order], take symmetries: Group) -> Group {
  undo_first = inverse(members[0])
  for trial in 1..=symmetry_trials {
    candidate = compose(undo_first, members[trial * 7919 % members.size])
    if not symmetries.has(candidate) and is_symmetry(members, candidate) {
      _ = symmetries.add(candidate)
    }
  }

  symmetries
}

fn is_symmetry(members: [Order], candidate: Order) -> Bool {
  // Most candidates fail on one of a few members, which saves the sort.
  for index in 0..members.size by members.size.ceil_div(min_symmetric_size) {
    if not is_among(members, compose(members[index], candidate)) { return false }
  }

  var moved = composed(members, candidate)
  numbers.sort_u32s(edit moved)
  moved == members
}

simd fn composed(members: [Order], shift: Order) -> List<Order> {
  var moved = List.filled(members.size, u32(0))
  for place in 0..max_marbles {
    (from, to) = (4 * order.at(shift, place), 4 * place)
    for at, member in members { moved[at] |= ((member >> from) & 7) << to }
  }

  moved
}

// Removes the orders that are among the members.
fn keep_missing(edit orders: List<Order>, members: [Order]) {
  if orders.size * 16 < members.size {
    orders.retain(wanted => not is_among(members, wanted))
    return
  }

  numbers.sort_u32s(edit orders)
  var kept = 0, next: Size = 0, member: Size = 0
  while next < orders.size and member < members.size {
    (wanted, known) = (orders[next], members[member])
    orders[kept] = wanted
    kept += Int(wanted < known)
    next += Int(wanted <= known)
    member += Int(known <= wanted)
  }

  orders.remove_range(kept, next)
}

fn is_among(members: [Order], wanted: Order) -> Bool {
  members.get(members.partition_point(member => member < wanted)) == wanted
}
