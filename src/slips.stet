// The inspector's slips, and where they're pinned. An order's row is saved whole for each of a
// loom's requests, so these are kept beside it, where their number doesn't matter to the looms.
import server/store
import ./refusal { Refusal }
import ./units { ClothNumber, Name, TowelCount, TowelIndex }

// One of an order's towels.
pub data TowelId { loom: Name, cloth: ClothNumber, index: TowelIndex }

pub type TowelKey = (Name, Name, ClothNumber, TowelIndex)

fn key_of(order_name: Name, towel: TowelId) -> TowelKey {
  (order_name, towel.loom, towel.cloth, towel.index)
}

pub data Slip { towel: TowelId, is_passed: Bool = false }

pub type SlipState = second | passed | gone

pub type Slips {
  pub readonly entered: store.Table<(Name, Name), Slip> = store.Table(),  // By order and name.

  // The name of the slip on each second. One that's past the end of its cloth is gone. It's left
  // here until a towel is started in its place, so that a back-up over 100,000 seconds takes no
  // more time or memory than any other.
  pub readonly pins: store.Table<TowelKey, Name> = store.Table(),
}

pub Slips is store.Tables

pub fn Slips.new() -> Slips { Slips {} }

pub fn Slips.get(self, order_name: Name, slip_name: Name) -> Slip? {
  @entered.get((order_name, slip_name))
}

pub fn Slips.count(self, order_name: Name) -> Int { @entered.count_under(order_name) }

pub fn Slips.pinned_at(self, order_name: Name, towel: TowelId) -> Name? {
  @pins.get(key_of(order_name, towel))
}

// Counts the pins on one cloth, from the towel `first` up to the index `end`, without visiting
// them.
pub fn Slips.count_pins(self, order_name: Name, first: TowelId, end: TowelCount) -> Int {
  after_last = TowelId { ..first, index: end }
  @pins.all().from(key_of(order_name, first)).before(key_of(order_name, after_last)).count()
}

pub spec fn Slips.pins_between(self, order_name: Name, first: TowelId, end: Int) -> Int {
  @pins.entries().count(
    pin => pin.0.0 == order_name
      and pin.0.1 == first.loom
      and pin.0.2 == first.cloth
      and first.index <= pin.0.3 < end
  )
}

// The prover doesn't know how the store orders keys of more than two parts. So this is only tested,
// and the proofs that need it say so.
pub spec fn Slips.counts_pins_correctly(self) -> Bool {
  every order_name: Name, first: TowelId, end: TowelCount {
    @count_pins(order_name, first, end) == @pins_between(order_name, first, end)
  }
}

// The slip has to be new, and its towel mustn't be a second yet.
pub fn Slips.enter(edit self, order_name: Name, slip_name: Name, towel: TowelId) {
  if @count(order_name) >= units.max_slips { fail Refusal.full }
  @entered.insert((order_name, slip_name), Slip { towel })
  @pins.insert(key_of(order_name, towel), slip_name)
}

// The slip has to be on a second.
pub fn Slips.pass(edit self, order_name: Name, slip_name: Name, slip: Slip) {
  @entered.put((order_name, slip_name), Slip { ..slip, is_passed: true })
  @unpin(order_name, slip.towel)
}

pub fn Slips.unpin(edit self, order_name: Name, towel: TowelId) {
  if @pins.has(key_of(order_name, towel)) { @pins.remove(key_of(order_name, towel)) }
}
