// Signing looms in, feeding them and taking their reports.
part of state

// One sign-in by a loom. Only its latest counts, so a report that's held up on an old connection
// can't arrive after the loom has backed up on a new one.
pub data Session { loom: Name, order_name: Name, number: Int }

pub Session is store.Row { order_name as "order" }

pub fn State.begin_session(edit self, loom: Name, order_name: Name) -> Session {
  // **Signing in.** A loom comes back to its cloth as it left it, and shuts out its last session.
  claim succeeds == ((old @orders).row(order_name) is not none)
  claim if succeeds {
    result.loom == loom and result.order_name == order_name and @is_working(result)
  }

  claim if succeeds { @cloth_of(result) == (old self).cloth_of(result) }
  claim if succeeds and (old @sessions).row(loom) is some(last) { result.number > last.number }
  claim if succeeds { @keeps_count_and_other_cloths(old self, order_name, loom) }
  claim @keeps_count_of_seconds(old self) and @keeps_quantities(old self)

  if not @orders.update(order_name, order => order.join(loom)) { fail Refusal.missing }
  session = Session { loom, order_name, number: (@sessions.get(loom)?.number else 0) + 1 }
  @sessions.put(loom, session)
  proof same_towels_have_same_seconds(old self, self)
  session
}

// Each of a loom's requests begins here, and ends by putting the order back.
fn State.order_for(self, session: Session) -> Order {
  if @sessions.get(session.loom) != session { fail Refusal.replaced }
  @order(session.order_name)
}

// What a loom is told about its order.
pub data Progress { counted: Int, quantity: Quantity }

pub fn State.report(edit self, session: Session, woven: Pick) -> Progress {
  spec was = (old self).cloth_of(session)
  claim succeeds == ((old self).is_working(session) and was.woven <= woven <= was.fed)
  claim if succeeds {
    @cloth_of(session).woven == woven and @cloth_of(session).fed == was.fed
  }

  claim if succeeds { @cloth_of(session).plan == was.plan }
  claim identical(@slips, old @slips) and @keeps_count_of_seconds(old self)
  claim @keeps_quantities(old self)
  claim if succeeds { @is_progress_of(session, result) }
  claim if succeeds { @differs_only_for(old self, session) } else { identical(self, old self) }
  claim if (old self).is_valid() { @is_valid() }

  var order = @order_for(session)
  order.report(session.loom, woven)
  progress = @save_progress(session, order)
  proof same_towels_have_same_seconds(old self, self)
  progress
}

pub fn State.back_up(edit self, session: Session, pick: Pick) -> Progress {
  spec was = (old self).cloth_of(session)
  claim succeeds == ((old self).is_working(session) and pick <= was.fed)
  claim if succeeds {
    @cloth_of(session).woven == pick and @cloth_of(session).fed == pick
  }

  claim if succeeds { @cloth_of(session).plan.agrees_with(was.plan, pick) }
  claim identical(@slips, old @slips) and @keeps_count_of_seconds(old self)
  claim @keeps_quantities(old self)
  claim if succeeds { @is_progress_of(session, result) }
  claim if succeeds { @differs_only_for(old self, session) } else { identical(self, old self) }
  claim if (old self).is_valid() { @is_valid() }

  var order = @order_for(session)
  towels_before = order.cloth(session.loom).plan.towels
  order.back_up(session.loom, pick)
  first_undone = order.towel_on(session.loom, order.cloth(session.loom).plan.towels)
  order.remove_seconds(@slips.count_pins(session.order_name, first_undone, towels_before))
  progress = @save_progress(session, order)
  proof shorter_cloth_loses_seconds(old self, self, session.order_name, first_undone, towels_before)
  progress
}

fn State.save_progress(edit self, session: Session, take order: Order) -> Progress {
  progress = Progress {
    counted: order.counted(session.order_name, @slips),
    quantity: order.quantity,
  }

  @orders.put(session.order_name, order)
  progress
}

// Returns the block that begins at this pick, and where that falls.
pub fn State.feed(edit self, session: Session, pick: Pick, free_memory: Size) -> (Place, Block) {
  // **No idle looms.** A loom that's owed a block is refused only if one row won't fit.
  spec is_owed = (old self).owes_block(session, pick)
  claim if is_owed and (old self).has_room_for_a_row(session, free_memory) { succeeds }
  claim if not is_owed { fails }

  // **Feeding.** The block fits, and holds the stored rows that this pick stands for on this loom.
  claim if succeeds { result.1.bytes.size <= free_memory }
  claim if succeeds { @is_right_block(session, pick, result.0, result.1) }
  claim if succeeds { result.1.bytes.be64(0) == some(u64(pick)) }

  // **Sending.** `fed` reaches the end of the block, and no row that was sent before has changed.
  spec was = (old self).cloth_of(session)
  claim if succeeds { @cloth_of(session).fed == max(was.fed, pick + result.1.rows) }
  claim if succeeds { @cloth_of(session).plan.agrees_with(was.plan, was.fed) }
  claim if succeeds { @cloth_of(session).woven == was.woven }

  // **New towels.** One starts at the first row of the latest revision, and is as long as that is.
  claim if succeeds and pick == was.plan.picks {
    result.0.row == 0
      and @is_latest(session, result.0.towel)
      and @cloth_of(session).plan.picks == pick + result.0.towel.rows
  }

  claim if succeeds and pick != was.plan.picks { @cloth_of(session).plan == was.plan }

  // A new towel isn't a second, and feeding changes no slip's state.
  claim if (old self).ends_cloths_in_turn() { @has_same_slips(old self) }
  claim @keeps_count_of_seconds(old self) and @keeps_quantities(old self)
  claim if succeeds { @differs_only_for(old self, session) } else { identical(self, old self) }
  claim if (old self).is_valid() { @is_valid() }

  var order = @order_for(session)
  design = @design_of(order)
  latest = Towel { revision: design.revision, rows: design.rows }
  next_towel = order.towel_on(session.loom, order.cloth(session.loom).plan.towels)
  place = order.begin_block(session.loom, pick, latest)
  built = @patterns.read(
    (order.design, place.towel.revision),
    pattern => block.build(pattern, place.row, pick, free_memory),
  ) else panic("a towel's revision is kept")
  order.end_block(session.loom, pick + built.rows)

  // A new towel is an ordinary one, even if it's in the place of a second that was undone.
  if order.cloth(session.loom).plan.towels > next_towel.index {
    @slips.unpin(session.order_name, next_towel)
  }

  @orders.put(session.order_name, order)
  proof feeding_keeps_slips(old self, self, session, next_towel)
  (place, built)
}
