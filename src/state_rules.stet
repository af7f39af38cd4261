// The rules that every change to the saved data has to follow.
part of state

pub State is saved_state.Stored {
  // These are proved for every change, including any that's added later. The first five also run
  // after each one, and nothing is saved if they're broken.
  fn rules(before: State, after: State, edit tx: saved_state.Tx) {
    // A rule runs for each row that changed, while every loom waits, so it mustn't walk a table.
    claim store.Table.all never called

    patterns_are_fixed = after.patterns.all_changes(before.patterns, ((design, _), was, now) => {
      was is none or (now is none and not after.is_ordered(design))
    })

    kept_patterns =
      tx.keeps_rule("a revision never changes, and is kept while it's on order", patterns_are_fixed)
    proved require kept_patterns

    orders_are_fixed = after.orders.all_changes(before.orders, (_, old_order, new_order) => {
      was = old_order else return true
      now = new_order else return true
      now.design == was.design
        and now.cut_off >= was.cut_off
        and (now.quantity == was.quantity or now.has_same_towels(was))
    })

    kept_orders = tx.keeps_rule(
      "an order keeps its design and the towels cut off, and a new quantity moves no towel",
      orders_are_fixed,
    )
    proved require kept_orders

    closes_once = after.orders.all_changes(before.orders, (name, was, now) => match (was, now) {
      (none, some(_)) => not after.closed_orders.has(name)
      (some(order), none) =>
        after.closed_orders.get(name)?.finished == order.counted(name, before.slips)
      else => true
    })

    counts_are_fixed = after.closed_orders.all_changes(before.closed_orders, (name, was, _) => {
      was is none and before.orders.has(name) and not after.orders.has(name)
    })

    kept_counts = tx.keeps_rule(
      "a closed order's count is kept for good, and its name isn't used again",
      closes_once and counts_are_fixed,
    )
    proved require kept_counts

    slips_are_kept = after.slips.entered.all_changes(
      before.slips.entered,
      ((order, _), was, now) => {
        slip = now else return false
        after.orders.has(order) and (was is none or (was?.towel == slip.towel and slip.is_passed))
      },
    )

    kept_slips = tx.keeps_rule(
      "a slip is kept for good, and changes only by being passed while its order is open",
      slips_are_kept,
    )
    proved require kept_slips

    seconds_have_slips = after.orders.all_changes(before.orders, (name, was, now) => {
      added = (now?.seconds else 0) - (was?.seconds else 0)
      added <= 0 or added == after.slips.count(name) - before.slips.count(name)
    })

    kept_seconds = tx.keeps_rule("each new second has a new slip", seconds_have_slips)
    proved require kept_seconds

    // These never run, since they'd read every pick of every cloth. Only tests may skip a proof.
    if not tx.skips_proof {
      proved require if before.is_valid() { after.is_valid() }
      proved require after.keeps_sent_rows(before)
      proved require after.keeps_cloth_numbers(before)
      proved require if before.ends_cloths_in_turn() {
        after.ends_cloths_in_turn() and after.keeps_final_slips(before)
      }

      proved require if before.ends_cloths_in_turn() and before.has_no_later_seconds() {
        after.has_no_later_seconds()
      }
    }
  }
}
