// A heap of the arcs that lead to a group's nodes, which can all be made cheaper at once.

pub data Offer { slot: Size, from: Size, cost: i128 }

// Each arc costs `discount` less than the heap says.
pub type Offers { heap: Heap<Offer>, pub readonly discount: i128 }
  claim is_heap(@heap.items(), is_cheaper)

fn is_cheaper(a: Offer, b: Offer) -> Bool {
  a.cost < b.cost or (a.cost == b.cost and a.slot < b.slot)
}

pub fn Offers.of(take offers: List<Offer>, discount: i128 = 0) -> Offers {
  claim result.discount == discount and result.items().size == old offers.size
  claim every offer in result.items() { (old offers).has(offer) }
  claim every offer in old offers { result.items().has(offer) }

  Offers { heap: Heap.of(offers, is_cheaper), discount }
}

pub fn Offers.empty() -> Offers {
  claim result.discount == 0 and result.items().size == 0

  Offers { heap: Heap(), discount: 0 }
}

pub fn Offers.size(self) -> Size {
  claim result == @items().size

  @heap.size
}

// Removes the cheapest offer, and returns it at its discounted cost.
pub fn Offers.pop(edit self) -> Offer? {
  proved require @is_bounded()
  claim (result is none) == ((old self).items().size == 0)
  claim @discount == old @discount and @items().size == max((old self).items().size - 1, 0)
  claim every offer in @items() { (old self).items().has(offer) }
  claim if result is some(least) {
    (old self).has(least.slot, least.from, least.cost) and every offer in (old self).items() {
      least.cost <= offer.cost - @discount
        and (@items().has(offer) or (offer.slot == least.slot and offer.from == least.from))
    }
  }

  claim never panics
  claim terminates

  offer = try @heap.pop(is_cheaper)
  Offer { ..offer, cost: offer.cost - @discount }
}

pub fn Offers.take_off(edit self, amount: i128) {
  proved require -(1 << 127) <= @discount + amount < 1 << 127
  claim @items() == (old self).items() and @discount == old @discount + amount

  @discount += amount
}

// Returns the offers in any order, and before the discount.
pub fn Offers.stored(self) -> [Offer] {
  claim result == @items()

  @heap.unordered()
}

// Moves the smaller heap into the larger, so that an arc moves about log m times at most.
pub fn Offers.merge(edit self, take other: Offers) {
  proved require @is_bounded(), other.is_bounded()
  claim every offer in @items() {
    (old self).has(offer.slot, offer.from, offer.cost - @discount)
      or (old other).has(offer.slot, offer.from, offer.cost - @discount)
  }

  claim @has_slots_of(old self) and @has_slots_of(old other)
  claim @items().size == (old self).items().size + (old other).items().size
  claim @discount
    == if (old other).items().size > (old self).items().size {
      old other.discount
    } else {
      old @discount
    }

  claim @is_bounded()
  claim never panics
  claim terminates

  if other.heap.size > @heap.size { swap(edit self, edit other) }
  spec larger = self
  for at, offer in other.heap.unordered() {
    invariant @discount == larger.discount and @items().size == larger.items().size + at

    invariant @has_slots_of(larger) and every done in 0..at { @has_slot(other.items()[done].slot) }

    @heap.push(Offer { ..offer, cost: offer.cost - other.discount + @discount }, is_cheaper)
  }
}

// The offers as they're stored, before the discount.
pub spec fn Offers.items(self) -> [Offer] { @heap.items() }

// Whether there's such an offer, after the discount.
pub spec fn Offers.has(self, slot: Int, from: Int, cost: Int) -> Bool {
  any offer in @items() {
    offer.slot == slot and offer.from == from and offer.cost - @discount == cost
  }
}

pub spec fn Offers.has_slot(self, slot: Int) -> Bool {
  any offer in @items() { offer.slot == slot }
}

pub spec fn Offers.has_slots_of(self, other: Offers) -> Bool {
  every offer in other.items() { @has_slot(offer.slot) }
}

// Whether the costs are far enough from the ends of an i128 that moving them can't overflow.
pub spec fn Offers.is_bounded(self) -> Bool {
  -(1 << 122) <= @discount <= 1 << 122
    and every offer in @items() { -(1 << 123) <= offer.cost - @discount <= 1 << 123 }
}
