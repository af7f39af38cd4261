// Carries out the requests of the mill's office.
import cores
import server/listener
import server/rules
import ./pattern { Pattern }
import ./protocol { Upload }
import ./refusal { Refusal }
import ./state { database }
import ./units

// Returns the reply. For an upload, it first reads the rows from the connection.
pub fn respond(edit connection: listener.Connection, line: [u8]) -> Text {
  match protocol.office_request(line) {
    :upload(upload) => {
      pattern = read_pattern(edit connection, upload)
      database.change(
        rules.no_caller(),
        (state, _) => state.add_revision(upload.design, upload.revision, pattern),
      )
      "OK\n"
    }
    :show_design(name) => {
      design = database.state().design(name) else fail Refusal.missing
      "OK {design.revision} {design.width} {design.rows}\n"
    }
  }
}

fn read_pattern(edit connection: listener.Connection, upload: Upload) -> Pattern {
  var threads = List<u8>()
  for _ in 0..upload.rows {
    threads.extend(protocol.row(connection.read_line(2 * units.max_width), upload.width))
  }

  // The looms are still served while the repeats are found.
  cores.compute(() => Pattern(upload.width, upload.rows, threads)) else fail Refusal.busy
}
