// Reads an upload's rows and saves them. Every row is read even if the upload is refused, since the
// next request comes after them.
import cores
import server/listener
import ./pattern { Pattern }
import ./protocol { Upload }
import ./refusal { Refusal }
import ./room { Share }
import ./state { change_if_room, database }
import ./turns
import ./units

const first_capacity = 2 * units.max_width
const max_wait_for_memory = 3s

pub fn receive(edit connection: listener.Connection, upload: Upload) {
  if saved_pattern(upload) is some(saved) { return receive_again(edit connection, upload, saved) }

  var rows_left: Int = upload.rows
  receive_new(edit connection, upload, edit rows_left) catch Refusal(reason) {
    if reason is :bad { fail reason }
    for _ in 0..rows_left { _ = read_row(edit connection, upload) }

    // If another connection has just saved this revision, a repeat won't need any room.
    fail if reason is :full and saved_pattern(upload) is not none { Refusal.busy } else { reason }
  }
}

// Room is taken as the rows arrive, so an upload that stalls holds little more than it has sent.
fn receive_new(edit connection: listener.Connection, upload: Upload, edit rows_left: Int) {
  share = Share(upload)
  threads = read_threads(edit connection, upload, share, edit rows_left)

  // The looms are still served while the repeats are found.
  pattern = cores.compute(() => Pattern(upload.width, upload.rows, threads)) else fail Refusal.busy
  share.check_fit(pattern)
  save(upload, pattern, share)
}

fn read_threads(
  edit connection: listener.Connection,
  upload: Upload,
  share: Share,
  edit rows_left: Int,
) -> Frozen<List<u8>> {
  var threads = List<u8>(), capacity = 0
  while rows_left > 0 {
    if threads.size + upload.width > capacity {
      capacity = min(max(2 * capacity, first_capacity), upload.size())
      share.hold_rows(capacity)
      threads.reserve_exact(capacity - threads.size)
    }

    threads.extend(read_row(edit connection, upload))
    rows_left -= 1
  }

  share.hold_for_saving()
  Frozen.of(threads)
}

// A repeat mustn't be told that it wasn't saved. So it's compared as it arrives, and needs no room.
fn receive_again(edit connection: listener.Connection, upload: Upload, saved: Pattern) {
  var is_same = saved.width == upload.width
  for saved_row in saved.threads.chunks(upload.width) {
    if read_row(edit connection, upload) != saved_row { is_same = false }
  }

  if not is_same { fail Refusal.conflict }

  // If the design was discarded meanwhile, it's stored again.
  share = Share(upload)
  if saved_pattern(upload) is none {
    share.hold_for_saving()
    share.check_fit(saved)
  }

  save(upload, saved, share)
}

// Returns the stored revision, if this upload could be a repeat of it.
fn saved_pattern(upload: Upload) -> Pattern? {
  pattern = try database.state().pattern(upload.design, upload.revision)
  if pattern.threads.size == upload.size() { pattern } else { none }
}

fn read_row(edit connection: listener.Connection, upload: Upload) -> List<u8> {
  protocol.row(connection.read_line(2 * units.max_width), upload.width)
}

fn save(upload: Upload, pattern: Pattern, share: Share) {
  began = Clock.monotonic()
  turns.run(is_retry => {
    is_too_late = is_retry and Clock.monotonic() - began > max_wait_for_memory
    refusal = share.refusal()
    change_if_room(state => {
      // Only a change can tell whether a try that was stopped took effect.
      if is_too_late and state.pattern(upload.design, upload.revision) is none { fail refusal }
      state.add_revision(upload.design, upload.revision, pattern)
    })
  })
}
