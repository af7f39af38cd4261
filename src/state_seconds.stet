// Rejecting and passing towels, and what has become of each slip.
part of state

// How many more slips the last new design or order left room for. It's negative once that's passed.
pub fn State.promised_slips_left(self) -> Int { @slips_promised - @slips.entered.size() }

fn State.promise_slips(edit self) {
  @slips_promised = @slips.entered.size() + units.slips_per_promise
}

// Makes a finished towel a second. Entering the same slip again changes nothing. `has_room` is
// whether there's memory for a new one.
pub fn State.reject(edit self, order_name: Name, slip_name: Name, towel: TowelId, has_room: Bool) {
  // **Rejecting.** A new slip makes a finished towel a second, and adds one to make it up.
  spec was = (old @slips).entered.row((order_name, slip_name))
  spec is_open = (old @orders).row(order_name) is not none
  claim if was is none {
    succeeds == (is_open and has_room and (old self).may_reject(order_name, towel))
  }

  claim if succeeds and was is none {
    @slips.entered.row((order_name, slip_name)) == Slip { towel }
      and @state_of(order_name, slip_name) == :second
      and @has_added_seconds(old self, order_name, 1)
  }

  claim @keeps_count_of_seconds(old self) and @keeps_quantities(old self)

  // **Repeating a slip.** It changes nothing, whatever has become of the slip or its towel.
  claim if was is some(used) { succeeds == (is_open and used.towel == towel) }
  claim if was is not none or fails { identical(self, old self) }

  var order = @order(order_name)
  if @slips.get(order_name, slip_name) is some(used) {
    if used.towel != towel { fail Refusal.conflict }
    return
  }

  if @slip_on(order_name, towel) is not none { fail Refusal.conflict }
  if not @is_finished(order_name, order, towel) { fail Refusal.missing }
  if not has_room { fail Refusal.full }
  @slips.enter(order_name, slip_name, towel)
  order.add_second()
  @orders.put(order_name, order)
  proof same_towels_have_same_seconds(old self, self)
}

// Makes a second an ordinary towel again. Passing the same slip again changes nothing.
pub fn State.pass(edit self, order_name: Name, slip_name: Name) {
  // **Passing.** It takes back the towel that was to make up the second, and a repeat changes
  // nothing.
  spec was = (old self).state_of(order_name, slip_name)
  claim succeeds
    == ((old @orders).row(order_name) is some(open)
      and (was == :passed or (was == :second and open.unstarted > 0)))
  claim if succeeds { @state_of(order_name, slip_name) == :passed }
  claim @keeps_count_of_seconds(old self) and @keeps_quantities(old self)
  claim if succeeds and was == :second {
    @has_added_seconds(old self, order_name, -1)
  } else {
    identical(self, old self)
  }

  var order = @order(order_name)
  slip = @slips.get(order_name, slip_name) else fail Refusal.missing
  match @slip_state(order_name, slip_name, slip) {
    :passed => {}
    :gone => fail Refusal.missing
    :second => {
      order.pass_second()
      @slips.pass(order_name, slip_name, slip)
      @orders.put(order_name, order)
      proof same_towels_have_same_seconds(old self, self)
    }
  }
}

// Fails unless there's such an order, open or closed.
pub fn State.slip_count(self, order_name: Name) -> Int {
  if not @has_order(order_name) { fail Refusal.missing }
  @slips.count(order_name)
}

pub fn State.slip_state(self, order_name: Name, slip_name: Name, slip: Slip) -> SlipState {
  claim if @slips.entered.row((order_name, slip_name)) == slip {
    result == @state_of(order_name, slip_name)
  }

  if slip.is_passed { return :passed }
  if @slip_on(order_name, slip.towel) == slip_name { :second } else { :gone }
}

// The name of this towel's slip, if it's a second.
fn State.slip_on(self, order_name: Name, towel: TowelId) -> Name? {
  if @cloth_has(order_name, towel) { @slips.pinned_at(order_name, towel) } else { none }
}

// Whether the towel is on its cloth, finished or not. The order may be closed.
fn State.cloth_has(self, order_name: Name, towel: TowelId) -> Bool {
  if @final_length(order_name, towel) is some(towels) { return towel.index < towels }
  @orders.read(order_name, order => {
    order.cloth_with(towel) is some(cloth) and towel.index < cloth.plan.towels
  }) else false
}

// The order is open, so a cloth that has ended was cut off, which left it only finished towels.
fn State.is_finished(self, order_name: Name, order: Order, towel: TowelId) -> Bool {
  if @final_length(order_name, towel) is some(towels) { return towel.index < towels }
  order.cloth_with(towel) is some(cloth) and towel.index < cloth.finished()
}

// The number of towels that this towel's cloth ended with, if that was recorded.
fn State.final_length(self, order_name: Name, towel: TowelId) -> TowelCount? {
  @final_lengths.get((order_name, towel.loom, towel.cloth))
}
