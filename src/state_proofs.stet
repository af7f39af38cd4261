// The terms that the claims about the saved data use. This is only used by proofs.
part of state

// ## Valid states

// **Towels and revisions.** Each order's design is stored, and each towel on each loom is exactly
// as long as its stored revision. So a towel's last row is the design's last row.
spec fn State.is_valid(self) -> Bool {
  every order_name: Name {
    if @orders.row(order_name) is some(order) { @has_rows_for(order) }
  }
}

pub proof fn new_state_is_valid() {
  claim State {}.is_valid()
    and State {}.ends_cloths_in_turn()
    and State {}.counts_its_seconds()
    and State {}.has_no_later_seconds()
}

spec fn State.has_rows_for(self, order: Order) -> Bool {
  (any revision: Revision { @patterns.row((order.design, revision)) is not none })
    and every loom: Name {
      if order.cloths.get(loom) is some(cloth) {
        every pick in 0..cloth.plan.picks { @has_towel(order.design, cloth.plan.spot(pick).towel) }
      }
    }
}

// Whether this towel's revision is stored, and has exactly as many rows as the towel.
spec fn State.has_towel(self, design_name: Name, towel: Towel) -> Bool {
  @patterns.row((design_name, towel.revision)) is some(pattern) and pattern.rows == towel.rows
}

// **Sent rows.** Whatever the office or another loom does, a pick that a loom has been sent stands
// for the same row of the same revision, until it's undone or cut off, or the order is closed.
spec fn State.keeps_sent_rows(self, before: State) -> Bool {
  every order_name: Name {
    if before.orders.row(order_name) is some(was) and @orders.row(order_name) is some(now) {
      every loom: Name {
        if was.cloths.get(loom) is some(old_cloth) and now.cloths.get(loom) is some(cloth) {
          cloth.plan.agrees_with(old_cloth.plan, min(old_cloth.fed, cloth.fed))
        }
      }
    }
  }
}

// **Cloth numbers.** A cloth that has been cut stays cut, and a loom's number goes up exactly when
// its cloth is taken off it. So no two of a loom's cloths on an order have the same number.
spec fn State.keeps_cloth_numbers(self, before: State) -> Bool {
  every order_name: Name {
    if before.orders.row(order_name) is some(was) and @orders.row(order_name) is some(now) {
      every loom: Name {
        is_taken = was.cloths.has(loom) and not now.cloths.has(loom)
        now.cloths_cut(loom) == was.cloths_cut(loom) + if is_taken { 1 } else { 0 }
      }
    }
  }
}

spec fn State.has_cut(self, order_name: Name, loom: Name, cloth: ClothNumber) -> Bool {
  @orders.row(order_name) is some(order) and cloth <= order.cloths_cut(loom)
}

// ## Quantities

// **Only AMEND.** Every other request claims this.
spec fn State.keeps_quantities(self, before: State) -> Bool {
  every order_name: Name {
    if before.orders.row(order_name) is some(was) and @orders.row(order_name) is some(now) {
      now.quantity == was.quantity
    }
  }
}

// Whether nothing has changed but this order's quantity and its number of towels to start.
spec fn State.differs_only_in_quantity(self, before: State, order_name: Name) -> Bool {
  was = before.orders.row(order_name) else return false
  now = @orders.row(order_name) else return false
  identical(self, State { ..before, orders: @orders })
    and @orders.differs_only_at(before.orders, order_name)
    and now.design == was.design
    and now.cut_off == was.cut_off
    and now.seconds == was.seconds
    and identical(now.cloths, was.cloths)
    and identical(now.last_cuts, was.last_cuts)
    and now.towels_counted(order_name, @slips) == was.towels_counted(order_name, before.slips)
}

// ## A loom's requests

spec fn State.is_latest(self, session: Session, towel: Towel) -> Bool {
  order = @orders.row(session.order_name) else return false
  @has_towel(order.design, towel) and every revision: Revision {
    revision <= towel.revision or @patterns.row((order.design, revision)) is none
  }
}

// Whether this is the loom's latest sign-in, its order is open, and its cloth hasn't been cut off.
spec fn State.is_working(self, session: Session) -> Bool {
  @sessions.row(session.loom) == session
    and @orders.row(session.order_name) is some(order)
    and order.cloths.has(session.loom)
}

spec fn State.owes_block(self, session: Session, pick: Pick) -> Bool {
  order = @orders.row(session.order_name) else return false
  @is_working(session) and @cloth_of(session).may_ask_for(pick, order.unstarted > 0)
}

// The smallest block takes 18 bytes and one row.
spec fn State.has_room_for_a_row(self, session: Session, free_memory: Size) -> Bool {
  order = @orders.row(session.order_name) else return false
  every revision: Revision {
    if @patterns.row((order.design, revision)) is some(pattern) {
      18 + pattern.width <= free_memory
    }
  }
}

// Whether nothing has changed but this loom's cloth, its order's numbers of seconds and of towels
// to start, and the slips, which have claims of their own.
spec fn State.differs_only_for(self, before: State, session: Session) -> Bool {
  was = before.orders.row(session.order_name) else return false
  now = @orders.row(session.order_name) else return false
  identical(self, State { ..before, orders: @orders, slips: @slips })
    and @orders.differs_only_at(before.orders, session.order_name)
    and now.differs_only_for(was, session.loom)
}

// Whether the order's count, its other looms' cloths and the other orders are as they were.
spec fn State.keeps_count_and_other_cloths(
  self,
  before: State,
  order_name: Name,
  loom: Name,
) -> Bool {
  was = before.orders.row(order_name) else return false
  now = @orders.row(order_name) else return false
  now.towels_finished() == was.towels_finished()
    and now.has_same_other_cloths(was, loom)
    and @orders.differs_only_at(before.orders, order_name)
}

spec fn State.is_progress_of(self, session: Session, told: Progress) -> Bool {
  order = @orders.row(session.order_name) else return false
  told.counted == order.towels_counted(session.order_name, @slips)
    and told.quantity == order.quantity
}

// The cloth of this session's loom, or an empty one if it has none.
spec fn State.cloth_of(self, session: Session) -> Cloth {
  order = @orders.row(session.order_name) else return Cloth()
  order.cloths.get(session.loom) else Cloth()
}

spec fn State.is_right_block(
  self,
  session: Session,
  pick: Pick,
  place: Place,
  sent: Block,
) -> Bool {
  order = @orders.row(session.order_name) else return false
  cloth = order.cloths.get(session.loom) else return false
  pattern = @patterns.row((order.design, place.towel.revision)) else return false
  cloth.plan.is_at(pick, place) and block.holds_rows(sent, pattern, place.row)
}
