// Shares the server's memory among the uploads in progress. The runtime's test for room only counts
// what's stored, so each upload takes its room here before it uses it. Slips ask here too, so that
// they leave the room that uploads do.
import tasks
import server/config
import ./pattern { Pattern }
import ./protocol { Upload }
import ./refusal { Refusal }
import ./shortage
import ./state { database }

// Finding the repeats takes about this much for each row, however narrow it is.
const bytes_to_fold_a_row = 128

// A connection takes about this much once it has read an upload, even if it kept no rows.
pub const bytes_per_connection = 32 << 10

// The program itself takes about this much, which the runtime's test for room doesn't count.
const bytes_of_code = 3 << 20

const max_wait_for_saves = 10s
const save_ended = tasks.Notify.new()

// In bytes. `saving` is what it takes to save the rows, and is 0 until they've all arrived.
data Usage { rows: Int = 0, saving: Int = 0 }

pub shared port Room = Ledger

pub port type Ledger {
  connections: Set<tasks.Notify> = Set(),
  shares: Map<tasks.Notify, Usage> = Map(),
  total: Usage = Usage {},
}
  claim @total.rows == @shares.values().sum(usage => usage.rows)
  claim @total.saving == @shares.values().sum(usage => usage.saving)

pub fn Ledger.new() -> Ledger { Ledger {} }

internal fn Ledger.connect(edit self, id: tasks.Notify) { @connections.add(id) }
internal fn Ledger.disconnect(edit self, id: tasks.Notify) { @connections.swap_remove(id) }
internal fn Ledger.connection_count(self) -> Size { @connections.size }
internal fn Ledger.used_by_all(self) -> Usage { @total }

internal fn Ledger.used_by_others(self, id: tasks.Notify) -> Usage {
  own = @shares.get(id) else Usage {}
  Usage { rows: @total.rows - own.rows, saving: @total.saving - own.saving }
}

internal fn Ledger.hold(edit self, id: tasks.Notify, usage: Usage) {
  others = @used_by_others(id)
  @shares[id] = usage
  @total = Usage { rows: others.rows + usage.rows, saving: others.saving + usage.saving }
}

internal fn Ledger.release(edit self, id: tasks.Notify) {
  @total = @used_by_others(id)
  if @shares.swap_remove(id) is some(usage) and usage.saving > 0 { save_ended.wake_all() }
}

// A connection is counted for as long as its task has one of these.
pub unique type Seat { id: tasks.Notify } cleanup Room.disconnect(id)

pub fn Seat.new() -> Seat {
  id = tasks.Notify.new()
  Room.connect(id)
  Seat { id }
}

// One upload's room, which is given back when this is dropped, however the upload ends.
pub unique type Share { id: tasks.Notify, upload: Upload } cleanup Room.release(id)

pub fn Share.new(upload: Upload) -> Share { Share { id: tasks.Notify.new(), upload } }

// These two fail with :full or :busy unless the whole upload would fit, as things stand.
pub fn Share.hold_rows(self, bytes: Size) { @hold(Usage { rows: bytes }, needed_now: bytes) }

pub fn Share.hold_for_saving(self) {
  (size, to_fold) = (@upload.size(), bytes_to_fold_a_row * @upload.rows)
  usage = Usage { rows: size, saving: pattern.bytes_to_save_threads(size) + to_fold }
  @hold(usage, needed_now: size + to_fold)
}

fn Share.hold(self, usage: Usage, needed_now: Int) {
  _ = save_ended.wait_until(max_wait_for_saves, () => @outlook() is not :unclear)
  match @outlook() {
    :fits => Room.hold(@id, usage)
    :full => fail Refusal.full
    :crowded | :unclear => fail Refusal.busy
  }

  if not shortage.can_allocate(needed_now) { fail @refusal() }
}

// The repeats take room too, which isn't known until they've been found. By then the pattern counts
// as stored.
pub fn Share.check_fit(self, folded: Pattern) {
  if not config.has_memory_for_growth(needs(0, folded.bytes_to_save(), 0)) { fail @refusal() }
}

// What the upload is told if it turns out not to fit after all.
pub fn Share.refusal(self) -> Refusal {
  if Room.used_by_others(@id).rows > 0 { :busy } else { :full }
}

// It's :unclear if that depends on the saves in progress. They don't wait for any client, so it's
// worth waiting for them.
type Outlook = fits | crowded | full | unclear

fn Share.outlook(self) -> Outlook {
  (size, others) = (@upload.size(), Room.used_by_others(@id))
  to_save = pattern.bytes_to_save_threads(size)
  if config.has_memory_for_growth(needs(size, to_save, others.rows + others.saving)) {
    return :fits
  }

  // Some of what a save takes is counted as stored until it ends.
  if not config.has_memory_for_growth(needs(size, to_save, 0) - others.saving) { return :full }
  if others.saving > 0 { :unclear } else { :crowded }
}

// Whether a new slip would leave the room for compacting the log. If that depends on the saves in
// progress, it waits for them.
pub fn has_room_for_a_slip() -> Bool {
  _ = save_ended.wait_until(max_wait_for_saves, () => slip_fits() or Room.used_by_all().saving == 0)
  slip_fits()
}

// A slip leaves as much room as an upload of nothing would, and at least what the code takes.
fn slip_fits() -> Bool {
  to_compact = max(needs(0, 0, 0), database.state().bytes_to_compact() + bytes_of_code)

  // These get no margin, or an upload that had been given its room could shut out every slip.
  uploads = Room.used_by_all()
  config.has_memory_for_growth(to_compact + uploads.rows + uploads.saving)
}

// The memory that has to be free for an upload of `size` bytes, for saving it or compacting the
// log, and for the open connections and `other_uploads` bytes.
fn needs(size: Size, to_save: Int, other_uploads: Int) -> Int {
  own = size + max(to_save, database.state().bytes_to_compact())
  others = other_uploads + bytes_per_connection * Room.connection_count()
  own + others + shortage.margin(others, own)
}
