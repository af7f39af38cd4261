// Decides whether there's room for a new design, order or slip. Each has to fit in the budget,
// beside what the ledger says that the uploads in progress hold.
import tasks
import ./budget
import ./ledger { Uploads, Usage }
import ./memory
import ./pattern { Pattern }
import ./protocol { Upload }
import ./refusal { Refusal }
import ./state { database }

// Finding the repeats takes about this much for each row, however narrow it is.
const bytes_to_fold_a_row = 128

// ## Designs

// One upload's room. It's taken before it's used, and given back when this is dropped, however the
// upload ends.
pub unique type Share { id: tasks.Notify, upload: Upload } cleanup Uploads.release(id)

pub fn Share.new(upload: Upload) -> Share { Share { id: tasks.Notify.new(), upload } }

// These two fail with :full or :busy unless the whole upload would fit, as things stand.
// They may wait ten seconds to find out.
pub fn Share.hold_rows(self, bytes: Size) { @hold(Usage { rows: bytes }, needed_now: bytes) }

pub fn Share.hold_for_saving(self) {
  (size, to_fold) = (@upload.size(), bytes_to_fold_a_row * @upload.rows)
  usage = Usage { rows: size, saving: pattern.bytes_to_save_threads(size) + to_fold }
  @hold(usage, needed_now: size + to_fold)
}

fn Share.hold(self, usage: Usage, needed_now: Int) {
  ledger.wait_for_saves(() => @outlook() is not :unclear)
  match @outlook() {
    :fits => Uploads.hold(@id, usage)
    :full => fail Refusal.full
    :crowded | :unclear => fail Refusal.busy
  }

  if not memory.can_allocate(needed_now) { fail @refusal() }
}

// The repeats take room too, which isn't known until they've been found. By then the pattern counts
// as stored.
pub fn Share.check_fit(self, folded: Pattern) {
  if budget.spare() < budget.room_to_leave(folded.bytes_to_save()) { fail @refusal() }
}

// What the upload is told if it turns out not to fit after all.
pub fn Share.refusal(self) -> Refusal {
  if Uploads.used_by_others(@id).rows > 0 { :busy } else { :full }
}

// It's :unclear if that depends on the saves in progress.
type Outlook = fits | crowded | full | unclear

fn Share.outlook(self) -> Outlook {
  (size, others) = (@upload.size(), Uploads.used_by_others(@id))
  own = size + budget.room_to_leave(pattern.bytes_to_save_threads(size))
  held = others.rows + others.saving
  if budget.spare() >= own + held + memory.margin(held, own) { return :fits }

  // Some of what a save takes is counted as stored until it ends.
  if budget.spare() < own - others.saving { return :full }
  if others.saving > 0 { :unclear } else { :crowded }
}

// ## Orders and slips

// Returns whether there's room. It may wait ten seconds to find out.
pub fn wait_to_fit_order() -> Bool { wait_to_fit(() => budget.room_to_leave(0)) }

// The same for a slip. Busy looms make the spare memory fall by more than was left for slips,
// though they've stored almost nothing. So the slips that room was left for don't ask again.
pub fn wait_to_fit_slip() -> Bool {
  database.state().promised_slips_left() > 0
    or wait_to_fit(() => database.state().bytes_to_compact())
}

// If that depends on the saves in progress, it waits for them. Uploads get no margin here, or one
// that had been given its room could shut out every slip.
fn wait_to_fit(needed: nonblocking fn() -> Int) -> Bool {
  ledger.wait_for_saves(() => {
    budget.spare() - held_by_uploads() >= needed() or Uploads.used_by_all().saving == 0
  })

  budget.spare() - held_by_uploads() >= needed()
}

fn held_by_uploads() -> Int {
  uploads = Uploads.used_by_all()
  uploads.rows + uploads.saving
}
