// Placing, amending and closing orders, and cutting off their cloths.
part of state

pub fn State.order(self, order_name: Name) -> Order {
  @orders.get(order_name) else fail Refusal.missing
}

pub fn State.tally(self, order_name: Name) -> Tally { @order(order_name).tally(order_name, @slips) }

pub fn State.design_of(self, order: Order) -> Design {
  @design(order.design) else panic("an order's design exists")
}

pub fn State.closed_order(self, order_name: Name) -> Tally? {
  claim result == @closed_orders.row(order_name)

  @closed_orders.get(order_name)
}

pub fn State.has_order(self, order_name: Name) -> Bool {
  @orders.has(order_name) or @closed_orders.has(order_name)
}

pub fn State.open_order_count(self) -> Size { @orders.size() }

// Adding the same order again changes nothing, so this is safe to repeat. `has_room` is whether
// there's memory for a new one.
pub fn State.add_order(
  edit self,
  order_name: Name,
  design_name: Name,
  quantity: Quantity,
  has_room: Bool,
) {
  // **Ordering.** A new order needs room, and a repeat doesn't.
  claim if not has_room { identical(self, old self) }
  claim succeeds == match (old @orders).row(order_name) {
    some(open) => open.design == design_name
      and open.quantity == quantity
      and (old @closed_orders).row(order_name) is none
    none => has_room
      and (old @closed_orders).row(order_name) is none
      and (old self).design(design_name) is not none
  }

  claim if succeeds and (old @orders).row(order_name) is none { @promised_slips_left() == 1_000 }
  claim @keeps_count_of_seconds(old self) and @keeps_quantities(old self)

  if @closed_orders.has(order_name) { fail Refusal.conflict }
  if @orders.get(order_name) is some(order) {
    if order.design != design_name or order.quantity != quantity { fail Refusal.conflict }
    return
  }

  if @design(design_name) is none { fail Refusal.missing }
  if not has_room { fail Refusal.full }
  @orders.insert(order_name, Order(design_name, quantity))
  @promise_slips()
  proof new_order_has_no_seconds(old self, order_name)
}

pub fn State.amend(edit self, order_name: Name, quantity: Quantity) {
  // **Amending.** An open order takes any quantity that covers the towels that it has started,
  // leaving out the seconds.
  spec was = (old @orders).row(order_name)
  claim succeeds == (was is some(open) and open.towels_started() - open.seconds <= quantity)
  claim if succeeds {
    was is some(open)
      and @orders.row(order_name) is some(now)
      and now.quantity == quantity
      and now.unstarted - open.unstarted == quantity - open.quantity
  }

  claim if fails or was?.quantity == quantity { identical(self, old self) }

  // It changes no count, no slip, no loom's place and no row that was sent.
  claim if succeeds { @differs_only_in_quantity(old self, order_name) }
  claim @has_same_slips(old self) and @keeps_count_of_seconds(old self)

  var order = @order(order_name)
  if order.quantity == quantity { return }
  order.amend(quantity)
  @orders.put(order_name, order)
  proof same_towels_have_same_seconds(old self, self)
}

pub fn State.cut(edit self, order_name: Name, loom: Name, cloth: ClothNumber) {
  // **Cutting off.** It takes the cloth that was named, and no towel is gained or lost.
  spec is_repeat = (old self).has_cut(order_name, loom, cloth)
  claim if succeeds { @has_cut(order_name, loom, cloth) }
  claim if succeeds and not is_repeat {
    @orders.row(order_name) is some(now)
      and not now.cloths.has(loom)
      and now.cloths_cut(loom) == cloth
  }

  claim if succeeds { @keeps_count_and_other_cloths(old self, order_name, loom) }
  claim @keeps_count_of_seconds(old self) and @keeps_quantities(old self)

  // **Repeating a cut.** It changes nothing, whatever the loom has done since.
  claim if is_repeat { succeeds and identical(self, old self) }

  var order = @order(order_name)
  if cloth < order.cloth_number(loom) { return }
  finished = order.cloth(loom).finished()
  (first_unfinished, towels) = (order.towel_on(loom, finished), order.cloth(loom).plan.towels)
  order.cut(loom, cloth)
  order.remove_seconds(@slips.count_pins(order_name, first_unfinished, towels))
  @end_cloth(order_name, loom, cloth, finished)
  @orders.put(order_name, order)
  proof shorter_cloth_loses_seconds(old self, self, order_name, first_unfinished, towels)
}

fn State.end_cloth(
  edit self,
  order_name: Name,
  loom: Name,
  cloth: ClothNumber,
  towels: TowelCount,
) {
  if towels > 0 { @final_lengths.insert((order_name, loom, cloth), towels) }
}

// Takes the order off the looms, whether or not it's complete, and returns its final count.
pub fn State.close_order(edit self, order_name: Name) -> Tally {
  // **Closing.** What's returned is what's kept, and a repeat changes nothing.
  spec is_repeat = (old @closed_orders).row(order_name) is not none
  claim succeeds == (is_repeat or (old @orders).row(order_name) is not none)
  claim if succeeds { @closed_orders.row(order_name) == result }
  claim if is_repeat or fails { identical(self, old self) }
  claim @orders.differs_only_at(old @orders, order_name)

  // Every cloth keeps its length, so every slip keeps its state.
  claim identical(@slips, old @slips) and @has_same_lengths(old self)
  claim @has_ended_cloths_of(old self, order_name) and @keeps_count_of_seconds(old self)
  claim @keeps_quantities(old self)

  if @closed_order(order_name) is some(closed) { return closed }
  order = @order(order_name)
  tally = order.tally(order_name, @slips)
  for loom, cloth in order.cloths {
    invariant @has_ended_cloths_of(old self, order_name)
    invariant every done, ended in order.cloths {
      _rest.has(done)
        or ended.plan.towels == 0
        or @final_lengths.row((order_name, done, order.cloth_number(done))) is not none
    }

    @end_cloth(order_name, loom, order.cloth_number(loom), cloth.plan.towels)
  }

  @orders.remove(order_name)
  @closed_orders.insert(order_name, tally)
  tally
}
