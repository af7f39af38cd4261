// The terms that the claims about slips and seconds use. This is only used by proofs.
part of state

// The number of towels, finished or not, that this towel's cloth has now.
spec fn State.cloth_length(self, order: Name, loom: Name, cloth: ClothNumber) -> Int {
  if @ended_cloths.row((order, loom, cloth)) is some(towels) { return towels }
  found = @orders.row(order) else return 0
  if cloth == found.cloths_cut(loom) + 1 { found.cloths.get(loom)?.plan.towels else 0 } else { 0 }
}

spec fn State.is_second(self, order: Name, towel: TowelId) -> Bool {
  @slips.pins.row((order, towel.loom, towel.cloth, towel.index)) is not none
    and towel.index < @cloth_length(order, towel.loom, towel.cloth)
}

// What SECONDS says of this slip, or none if there's no such slip.
spec fn State.state_of(self, order: Name, name: Name) -> SlipState? {
  slip = try @slips.entered.row((order, name))
  if slip.is_passed { return :passed }
  pinned = @slips.pins.row((order, slip.towel.loom, slip.towel.cloth, slip.towel.index))
  if pinned == name and @is_second(order, slip.towel) { :second } else { :gone }
}

// Whether the towel is finished and isn't a second, and its order has room for another slip.
spec fn State.may_reject(self, order: Name, towel: TowelId) -> Bool {
  found = @orders.row(order) else return false
  cloth = found.cloths.get(towel.loom) else Cloth()
  is_on_loom = towel.cloth == found.cloths_cut(towel.loom) + 1
  finished = @ended_cloths.row((order, towel.loom, towel.cloth))
    else if is_on_loom { cloth.plan.last_rows_before(cloth.woven) } else { 0 }
  0 <= towel.index < finished
    and not @is_second(order, towel)
    and @slips.entered.count_in(:under(order)) < 100_000
}

// Whether the order has this many more seconds and towels to start, and no cloth has changed.
spec fn State.has_added_seconds(self, before: State, order: Name, count: Int) -> Bool {
  was = before.orders.row(order) else return false
  now = @orders.row(order) else return false
  now.seconds == was.seconds + count
    and now.unstarted == was.unstarted + count
    and identical(now.cloths, was.cloths)
    and identical(now.last_cuts, was.last_cuts)
    and @orders.differs_only_at(before.orders, order)
    and identical(self, State { ..before, orders: @orders, slips: @slips })
}

spec fn State.has_same_slips(self, before: State) -> Bool {
  identical(@slips.entered, before.slips.entered)
    and every order: Name, name: Name { @state_of(order, name) == before.state_of(order, name) }
}

// **Final slips.** One that's passed or gone stays so, and so does every slip of a closed order.
spec fn State.keeps_final_slips(self, before: State) -> Bool {
  every order: Name, name: Name {
    was = before.state_of(order, name)
    is_final = was == :passed or was == :gone or before.is_closed(order)
    if is_final { @state_of(order, name) == was }
  }
}

// **Ended cloths.** A cloth's length is only fixed once it's cut off, or its order is closed.
spec fn State.ends_cloths_in_turn(self) -> Bool {
  every order: Name, loom: Name, cloth: ClothNumber {
    if @ended_cloths.row((order, loom, cloth)) is not none {
      @has_cut(order, loom, cloth) or @is_closed(order)
    }
  }
}

spec fn State.is_closed(self, order: Name) -> Bool {
  @closed_orders.row(order) is not none and @orders.row(order) is none
}

// Whether the pins are as they were, but for any in the place of a towel that this loom has
// started.
spec fn State.has_unpinned_new_towel(self, before: State, session: Session) -> Bool {
  was = before.orders.row(session.order) else return false
  index = before.cloth_of(session).plan.towels
  identical(@slips.entered, before.slips.entered)
    and if @cloth_of(session).plan.towels == index {
      identical(@slips.pins, before.slips.pins)
    } else {
      @cloth_of(session).plan.towels == index + 1 and every key: TowelKey {
        is_new = key.0 == session.order
          and key.1 == session.loom
          and key.2 == was.cloths_cut(session.loom) + 1
          and key.3 == index
        @slips.pins.row(key) == if is_new { none } else { before.slips.pins.row(key) }
      }
    }
}

proof fn feeding_keeps_slips(before: State, after: State, session: Session) {
  require after.differs_only_for(before, session), after.has_unpinned_new_towel(before, session)
  claim if before.ends_cloths_in_turn() { after.has_same_slips(before) }
}

spec fn State.has_same_lengths(self, before: State) -> Bool {
  every order: Name, loom: Name, cloth: ClothNumber {
    @cloth_length(order, loom, cloth) == before.cloth_length(order, loom, cloth)
  }
}

// Whether any cloth that has ended since `before` is one of this order's, and has kept its length.
spec fn State.has_ended_cloths_of(self, before: State, name: Name) -> Bool {
  every order: Name, loom: Name, cloth: ClothNumber {
    now = @ended_cloths.row((order, loom, cloth))
    now == before.ended_cloths.row((order, loom, cloth))
      or (order == name
        and now is some(towels)
        and towels == before.cloth_length(order, loom, cloth))
  }
}
