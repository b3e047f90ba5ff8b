// The order that the sides of each `&` and `|` first came in. Writing each one in its first order
// lets the forms cancel too, even of a mask, which no tap reads.

import ./expr { Bitwise }
import ./wiring { Wiring }

// It has the sides' digests. Those may collide, which does no harm, since either order has the same
// value.
pub type SideOrders { seen: Set<(Bitwise, u64, u64)> = Set() }

pub fn SideOrders.new() -> SideOrders { SideOrders {} }

// Whether these sides first came the other way round. If not, it remembers this order.
pub fn SideOrders.came_swapped(edit self, operator: Bitwise, left: Wiring, right: Wiring) -> Bool {
  if operator is :bit_xor { return false }
  (first, second) = (left.digest(), right.digest())
  if first != second and @seen.has((operator, second, first)) { return true }
  @seen.add((operator, first, second))
  false
}
