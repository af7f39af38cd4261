// The rules that every change to the saved data has to follow, including any that's added later.
// They're all proved. Those that are passed to `keeps_rule` also run after each change, and nothing
// is saved if one is broken.
part of state

pub State is saved_state.Stored {
  fn rules(before: State, after: State, edit tx: saved_state.Tx) {
    // A rule runs for each row that changed, while every loom waits, so it mustn't walk a table.
    claim store.Table.all never called

    kept_revisions = tx.keeps_rule(
      "a revision never changes, and is kept while it's on order",
      revisions_are_fixed(before, after),
    )
    proved require kept_revisions

    kept_orders = tx.keeps_rule(
      "an order keeps its design and the towels cut off, and a new quantity moves no towel",
      orders_are_fixed(before, after),
    )
    proved require kept_orders

    kept_counts = tx.keeps_rule(
      "a closed order's count is kept for good, and its name isn't used again",
      orders_close_once(before, after) and counts_are_fixed(before, after),
    )
    proved require kept_counts

    kept_slips = tx.keeps_rule(
      "a slip is kept for good, and changes only by being passed while its order is open",
      slips_are_kept(before, after),
    )
    proved require kept_slips

    kept_seconds =
      tx.keeps_rule("each new second has a new slip", seconds_have_slips(before, after))
    proved require kept_seconds

    // These never run, since they'd read every pick of every cloth. Only tests may skip a proof.
    if not tx.skips_proof {
      proved require if before.is_valid() { after.is_valid() }
      proved require after.keeps_sent_rows(before)
      proved require after.keeps_cloth_numbers(before)
      proved require if before.ends_cloths_in_turn() {
        after.ends_cloths_in_turn() and after.keeps_final_slips(before)
      }

      proved require if before.ends_cloths_in_turn() and before.has_no_later_seconds() {
        after.has_no_later_seconds()
      }
    }
  }
}

fn revisions_are_fixed(before: State, after: State) -> Bool {
  after.patterns.all_changes(before.patterns, ((design_name, _), was, now) => {
    was is none or (now is none and not after.is_ordered(design_name))
  })
}

fn orders_are_fixed(before: State, after: State) -> Bool {
  after.orders.all_changes(before.orders, (_, old_order, new_order) => {
    was = old_order else return true
    now = new_order else return true
    now.design == was.design
      and now.cut_off >= was.cut_off
      and (now.quantity == was.quantity or now.has_same_towels(was))
  })
}

fn orders_close_once(before: State, after: State) -> Bool {
  after.orders.all_changes(before.orders, (order_name, was, now) => match (was, now) {
    (none, some(_)) => not after.closed_orders.has(order_name)
    (some(order), none) =>
      after.closed_orders.get(order_name)?.counted == order.counted(order_name, before.slips)
    else => true
  })
}

fn counts_are_fixed(before: State, after: State) -> Bool {
  after.closed_orders.all_changes(before.closed_orders, (order_name, was, _) => {
    was is none and before.orders.has(order_name) and not after.orders.has(order_name)
  })
}

fn slips_are_kept(before: State, after: State) -> Bool {
  after.slips.entered.all_changes(before.slips.entered, ((order_name, _), was, now) => {
    slip = now else return false
    after.orders.has(order_name) and (was is none or (was?.towel == slip.towel and slip.is_passed))
  })
}

fn seconds_have_slips(before: State, after: State) -> Bool {
  after.orders.all_changes(before.orders, (order_name, was, now) => {
    added = (now?.seconds else 0) - (was?.seconds else 0)
    added <= 0 or added == after.slips.count(order_name) - before.slips.count(order_name)
  })
}
