// Decides what the server has memory for. Whatever is stored has to leave room for compacting the
// log, even with every connection in use, and designs and orders also leave room for slips. An
// upload takes its room here before it uses it.
import tasks
import ./pattern { Pattern }
import ./protocol { Upload }
import ./refusal { Refusal }
import ./shortage
import ./state { database }
import ./units

// Finding the repeats takes about this much for each row, however narrow it is.
const bytes_to_fold_a_row = 128

// The server takes one connection for each this much of its memory.
pub const memory_per_place = 256 << 10

// These two were measured with a weaving loom in every place. The second is for the program's code
// and the store's buffers.
const bytes_per_connection = 22 << 10
const bytes_to_run = 4 << 20

// An order grows by about this much as a loom signs in and its cloth is cut, which aren't refused.
const bytes_to_weave_an_order = 512

const bytes_per_slip = 600  // With the longest names.

const max_wait_for_saves = 10s
const save_ended = tasks.Notify.new()

// In bytes. `saving` is what it takes to save the rows, and is 0 until they've all arrived.
data Usage { rows: Int = 0, saving: Int = 0 }

pub shared port Room = Ledger

pub port type Ledger { shares: Map<tasks.Notify, Usage> = Map(), total: Usage = Usage {} }
  claim @total.rows == @shares.values().sum(usage => usage.rows)
  claim @total.saving == @shares.values().sum(usage => usage.saving)

pub fn Ledger.new() -> Ledger { Ledger {} }

internal fn Ledger.used_by_all(self) -> Usage { @total }

internal fn Ledger.used_by_others(self, id: tasks.Notify) -> Usage {
  own = @shares.get(id) else Usage {}
  Usage { rows: @total.rows - own.rows, saving: @total.saving - own.saving }
}

internal fn Ledger.hold(edit self, id: tasks.Notify, usage: Usage) {
  others = @used_by_others(id)
  @shares[id] = usage
  @total = Usage { rows: others.rows + usage.rows, saving: others.saving + usage.saving }
}

internal fn Ledger.release(edit self, id: tasks.Notify) {
  @total = @used_by_others(id)
  if @shares.swap_remove(id) is some(usage) and usage.saving > 0 { save_ended.wake_all() }
}

// One upload's room, which is given back when this is dropped, however the upload ends.
pub unique type Share { id: tasks.Notify, upload: Upload } cleanup Room.release(id)

pub fn Share.new(upload: Upload) -> Share { Share { id: tasks.Notify.new(), upload } }

// These two fail with :full or :busy unless the whole upload would fit, as things stand.
pub fn Share.hold_rows(self, bytes: Size) { @hold(Usage { rows: bytes }, needed_now: bytes) }

pub fn Share.hold_for_saving(self) {
  (size, to_fold) = (@upload.size(), bytes_to_fold_a_row * @upload.rows)
  usage = Usage { rows: size, saving: pattern.bytes_to_save_threads(size) + to_fold }
  @hold(usage, needed_now: size + to_fold)
}

fn Share.hold(self, usage: Usage, needed_now: Int) {
  _ = save_ended.wait_until(max_wait_for_saves, () => @outlook() is not :unclear)
  match @outlook() {
    :fits => Room.hold(@id, usage)
    :full => fail Refusal.full
    :crowded | :unclear => fail Refusal.busy
  }

  if not shortage.can_allocate(needed_now) { fail @refusal() }
}

// The repeats take room too, which isn't known until they've been found. By then the pattern counts
// as stored.
pub fn Share.check_fit(self, folded: Pattern) {
  if spare() < room_to_leave(folded.bytes_to_save()) { fail @refusal() }
}

// What the upload is told if it turns out not to fit after all.
pub fn Share.refusal(self) -> Refusal {
  if Room.used_by_others(@id).rows > 0 { :busy } else { :full }
}

// It's :unclear if that depends on the saves in progress. They don't wait for any client, so it's
// worth waiting for them.
type Outlook = fits | crowded | full | unclear

fn Share.outlook(self) -> Outlook {
  (size, others) = (@upload.size(), Room.used_by_others(@id))
  own = size + room_to_leave(pattern.bytes_to_save_threads(size))
  held = others.rows + others.saving
  if spare() >= own + held + shortage.margin(held, own) { return :fits }

  // Some of what a save takes is counted as stored until it ends.
  if spare() < own - others.saving { return :full }
  if others.saving > 0 { :unclear } else { :crowded }
}

// What a design or an order has to leave free. Compacting takes what the largest save did.
fn room_to_leave(to_save: Int) -> Int {
  max(to_save, database.state().bytes_to_compact()) + units.promised_slips * bytes_per_slip
}

pub fn has_room_for_an_order() -> Bool { fits_beside_uploads(() => room_to_leave(0)) }

// Busy looms make `spare` fall by more than was left for slips, though they've stored almost
// nothing. So the slips that room was left for don't ask again.
pub fn has_room_for_a_slip() -> Bool {
  database.state().promised_slips_left() > 0
    or fits_beside_uploads(() => database.state().bytes_to_compact())
}

// If that depends on the saves in progress, it waits for them. Uploads get no margin here, or one
// that had been given its room could shut out every slip.
fn fits_beside_uploads(needed: nonblocking fn() -> Int) -> Bool {
  _ = save_ended.wait_until(max_wait_for_saves, () => {
    spare() - held_by_uploads() >= needed() or Room.used_by_all().saving == 0
  })

  spare() - held_by_uploads() >= needed()
}

fn held_by_uploads() -> Int {
  uploads = Room.used_by_all()
  uploads.rows + uploads.saving
}

// The memory that's left for more data and for compacting. What the open connections have taken is
// counted twice, since it can't be told from the data.
fn spare() -> Int {
  for_connections = shortage.memory_limit() / memory_per_place * bytes_per_connection
  for_orders = database.state().open_order_count() * bytes_to_weave_an_order
  shortage.ceiling() - shortage.lasting() - for_connections - for_orders - bytes_to_run
}
