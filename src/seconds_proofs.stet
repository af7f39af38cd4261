// The terms that the claims about slips and seconds use. This is only used by proofs.
part of state

// The number of towels, finished or not, that this towel's cloth has now.
spec fn State.cloth_length(self, order_name: Name, loom: Name, cloth: ClothNumber) -> Int {
  if @final_lengths.row((order_name, loom, cloth)) is some(towels) { return towels }
  order = @orders.row(order_name) else return 0
  if cloth == order.cloths_cut(loom) + 1 { order.cloths.get(loom)?.plan.towels else 0 } else { 0 }
}

spec fn State.is_second(self, order_name: Name, towel: TowelId) -> Bool {
  @slips.pins.row((order_name, towel.loom, towel.cloth, towel.index)) is not none
    and towel.index < @cloth_length(order_name, towel.loom, towel.cloth)
}

// What SECONDS says of this slip, or none if there's no such slip.
spec fn State.state_of(self, order_name: Name, slip_name: Name) -> SlipState? {
  slip = try @slips.entered.row((order_name, slip_name))
  if slip.is_passed { return :passed }
  pinned = @slips.pins.row((order_name, slip.towel.loom, slip.towel.cloth, slip.towel.index))
  if pinned == slip_name and @is_second(order_name, slip.towel) { :second } else { :gone }
}

// Whether the towel is finished and isn't a second, and its order has room for another slip.
spec fn State.may_reject(self, order_name: Name, towel: TowelId) -> Bool {
  order = @orders.row(order_name) else return false
  cloth = order.cloths.get(towel.loom) else Cloth()
  is_on_loom = towel.cloth == order.cloths_cut(towel.loom) + 1
  finished = @final_lengths.row((order_name, towel.loom, towel.cloth))
    else if is_on_loom { cloth.plan.last_rows_before(cloth.woven) } else { 0 }
  towel.index < finished
    and not @is_second(order_name, towel)
    and @slips.entered.count_in(:under(order_name)) < 100_000
}

// Whether the order has this many more seconds and towels to start, and no cloth has changed.
spec fn State.has_added_seconds(self, before: State, order_name: Name, count: Int) -> Bool {
  was = before.orders.row(order_name) else return false
  now = @orders.row(order_name) else return false
  now.seconds == was.seconds + count
    and now.unstarted == was.unstarted + count
    and identical(now.cloths, was.cloths)
    and identical(now.last_cuts, was.last_cuts)
    and @orders.differs_only_at(before.orders, order_name)
    and identical(self, State { ..before, orders: @orders, slips: @slips })
}

spec fn State.has_same_slips(self, before: State) -> Bool {
  identical(@slips.entered, before.slips.entered) and every order_name: Name, slip_name: Name {
    @state_of(order_name, slip_name) == before.state_of(order_name, slip_name)
  }
}

// **Final slips.** One that's passed or gone stays so, and so does every slip of a closed order.
spec fn State.keeps_final_slips(self, before: State) -> Bool {
  every order_name: Name, slip_name: Name {
    was = before.state_of(order_name, slip_name)
    is_final = was == :passed or was == :gone or before.is_closed(order_name)
    if is_final { @state_of(order_name, slip_name) == was }
  }
}

// **Ended cloths.** A cloth's length is only fixed once it's cut off, or its order is closed.
spec fn State.ends_cloths_in_turn(self) -> Bool {
  every order_name: Name, loom: Name, cloth: ClothNumber {
    if @final_lengths.row((order_name, loom, cloth)) is not none {
      @has_cut(order_name, loom, cloth) or @is_closed(order_name)
    }
  }
}

spec fn State.is_closed(self, order_name: Name) -> Bool {
  @closed_orders.row(order_name) is not none and @orders.row(order_name) is none
}

// A loom that's fed may start its `next` towel, and then any pin in that place is removed.
proof fn feeding_keeps_slips(before: State, after: State, session: Session, next: TowelId) {
  spec was = before.orders.row(session.order_name)
  spec key = (session.order_name, next.loom, next.cloth, next.index)
  spec added = after.cloth_of(session).plan.towels - next.index

  require after.differs_only_for(before, session),
    identical(after.slips.entered, before.slips.entered)
  require was is some(order)
    and next.loom == session.loom
    and next.cloth == order.cloths_cut(next.loom) + 1
  require next.index == before.cloth_of(session).plan.towels
  require after.orders.row(session.order_name)?.seconds == was?.seconds
  require identical(after.slips.pins, before.slips.pins)
    or (added == 1 and after.slips.pins.differs_only_at(before.slips.pins, key))
  require added == 0 or (added == 1 and after.slips.pins.row(key) is none)

  claim if before.ends_cloths_in_turn() { after.has_same_slips(before) }
  claim after.keeps_count_of_seconds(before)

  same_towels_have_same_seconds(before, after)
  if before.ends_cloths_in_turn() {
    prove after.has_same_pinned_towels(before)
    prove not before.is_on_cloth(key)
    prove every order_name: Name {
      before.seconds_among(after.slips, order_name)
        == before.seconds_among(before.slips, order_name)
    }
  }
}

spec fn State.has_same_lengths(self, before: State) -> Bool {
  every order_name: Name, loom: Name, cloth: ClothNumber {
    @cloth_length(order_name, loom, cloth) == before.cloth_length(order_name, loom, cloth)
  }
}

// Whether any cloth that has ended since `before` is one of this order's, and has kept its length.
spec fn State.has_ended_cloths_of(self, before: State, closed_name: Name) -> Bool {
  every order_name: Name, loom: Name, cloth: ClothNumber {
    now = @final_lengths.row((order_name, loom, cloth))
    now == before.final_lengths.row((order_name, loom, cloth))
      or (order_name == closed_name
        and now is some(towels)
        and towels == before.cloth_length(order_name, loom, cloth))
  }
}

// ## Counting seconds

// **Made up once.** An order's towels add up to its quantity and `seconds` more. This says that
// `seconds` is exactly how many of its towels are seconds.
spec fn State.counts_its_seconds(self) -> Bool {
  every order_name: Name {
    if @orders.row(order_name) is some(order) {
      order.seconds == @seconds_among(@slips, order_name)
    }
  }
}

spec fn State.keeps_count_of_seconds(self, before: State) -> Bool {
  if before.ends_cloths_in_turn()
      and before.slips.counts_pins_correctly()
      and before.counts_its_seconds() {
    @counts_its_seconds()
  }
}

spec fn State.is_on_cloth(self, key: TowelKey) -> Bool {
  key.3 < @cloth_length(key.0, key.1, key.2)
}

spec fn State.seconds_among(self, slips: Slips, order_name: Name) -> Int {
  slips.pins.entries().count(pin => pin.0.0 == order_name and @is_on_cloth(pin.0))
}

proof fn same_towels_have_same_seconds(before: State, after: State) {
  claim if after.has_same_pinned_towels(before) {
    every order_name: Name {
      after.seconds_among(after.slips, order_name) == before.seconds_among(after.slips, order_name)
    }
  }
}

spec fn State.has_same_pinned_towels(self, before: State) -> Bool {
  every key: TowelKey {
    @slips.pins.row(key) is none or @is_on_cloth(key) == before.is_on_cloth(key)
  }
}

// Whether the only cloth whose length has changed had `end` towels, and now ends before `first`.
spec fn State.has_shortened(
  self,
  before: State,
  order_name: Name,
  first: TowelId,
  end: Int,
) -> Bool {
  first.index <= end
    and before.cloth_length(order_name, first.loom, first.cloth) == end
    and every any_name: Name, loom: Name, cloth: ClothNumber {
      is_shortened = any_name == order_name and loom == first.loom and cloth == first.cloth
      @cloth_length(any_name, loom, cloth)
        == if is_shortened { first.index } else { before.cloth_length(any_name, loom, cloth) }
    }
}

proof fn shorter_cloth_loses_seconds(
  before: State,
  after: State,
  order_name: Name,
  first: TowelId,
  end: Int,
) {
  require identical(after.slips, before.slips)
  require if before.ends_cloths_in_turn() { after.has_shortened(before, order_name, first, end) }
  claim if before.ends_cloths_in_turn() {
    every any_name: Name {
      lost = if any_name == order_name {
        before.slips.pins_between(order_name, first, end)
      } else {
        0
      }

      after.seconds_among(after.slips, any_name)
        == before.seconds_among(before.slips, any_name) - lost
    }
  }
}

proof fn new_order_has_no_seconds(state: State, order_name: Name) {
  require state.orders.row(order_name) is none and state.closed_orders.row(order_name) is none
  claim if state.ends_cloths_in_turn() { state.seconds_among(state.slips, order_name) == 0 }
}

// ## Leaving seconds out

// **A second never counts.** The count is the finished towels, less each one that's a second.
pub proof fn count_leaves_out_seconds(state: State, order_name: Name, order: Order) {
  require identical(state.orders.row(order_name), some(order))
  require state.ends_cloths_in_turn(), state.counts_its_seconds(), state.has_no_later_seconds()

  spec pins = state.slips.pins.entries()
  claim order.towels_counted(order_name, state.slips)
    == order.towels_finished() - pins.count(
      pin => pin.0.0 == order_name and state.is_on_cloth(pin.0) and not is_ahead(order, pin.0)
    )

  spec looms = order.cloths.entry_list()
  counting.count_fits(
    pins,
    pin => pin.0.0 == order_name and state.is_on_cloth(pin.0) and is_ahead(order, pin.0),
    pin => pin.0.1,
    looms,
    loom => order.is_weaving_second(order_name, state.slips, loom.key, loom.value),
    loom => loom.key,
  )
  counting.count_fits(
    looms,
    loom => order.is_weaving_second(order_name, state.slips, loom.key, loom.value),
    loom => loom.key,
    pins,
    pin => pin.0.0 == order_name and state.is_on_cloth(pin.0) and is_ahead(order, pin.0),
    pin => pin.0.1,
  )
}

// Whether this place is on a loom's cloth, and the loom has yet to finish a towel there.
spec fn is_ahead(order: Order, key: TowelKey) -> Bool {
  cloth = order.cloths.get(key.1) else return false
  key.2 == order.cloths_cut(key.1) + 1 and key.3 >= cloth.plan.last_rows_before(cloth.woven)
}

// **Unfinished seconds.** A loom has no second after the first towel that it has yet to finish.
spec fn State.has_no_later_seconds(self) -> Bool {
  every key: TowelKey {
    if @slips.pins.row(key) is not none
        and @orders.row(key.0) is some(order)
        and key.2 == order.cloths_cut(key.1) + 1
        and order.cloths.get(key.1) is some(cloth) {
      key.3 <= cloth.plan.last_rows_before(cloth.woven) or key.3 >= cloth.plan.towels
    }
  }
}
