// An order of up to eight things, packed into a word. It says which marble is in each slot, or
// which slot each slot's marble moves to. Places that aren't used hold their own number.
import ./maze { max_marbles }

// Each place has four bits, with the first place's lowest.
pub type Order = u32
pub type Place = Int where 0 <= it < max_marbles

pub const identity: Order = 0x7654_3210

pub inline fn at(order: Order, place: Place) -> Place { Int((order >> (4 * place)) & 7) }

// Returns the order that has `at(outer, at(inner, place))` in each place.
pub inline fn compose(outer: Order, inner: Order) -> Order {
  var composed: Order = 0
  for place in 0..max_marbles { composed |= u32(at(outer, at(inner, place))) << (4 * place) }
  composed
}

pub inline fn inverse(order: Order) -> Order {
  var inverted: Order = 0
  for place in 0..max_marbles { inverted |= u32(place) << (4 * at(order, place)) }
  inverted
}

// Returns how many orders there are of this many things.
pub fn count(things: Int) -> Int {
  if things <= 1 { 1 } else { things * count(things - 1) }
}

expect compose(0x7654_3021, 0x7654_3201) == 0x7654_3012
expect inverse(0x7654_3021) == 0x7654_3102
expect count(8) == 40_320
