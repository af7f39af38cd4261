// These tests run the real main on a simulated network, disk and clock.
import tasks
import server/scenarios { close, power_loss, start, write_bytes }

with scenarios

const office_token = "office-0123456789abcdef"

fn with_server(scenario: fn()) {
  scenarios.run(
    main,
    settings: ["--listen", "127.0.0.1:8090", "OFFICE_TOKENS=ann:{office_token}"],
    scenario,
  )
}

// Sends a request on the named connection, which stays open. Returns the reply, which is empty if
// there wasn't one.
fn send(connection: Str, request: Str) -> Text {
  write_bytes(connection, "{request}\n", 10s).bytes().utf8_lossy().trim_end()
}

fn open_office(connection: Str) { expect send(connection, "OFFICE {office_token}") == "OK" }

// Builds the upload of a design that's one byte wide, with a row for each letter.
fn upload(design: Str, revision: Int, rows: Str) -> Text {
  var request = "UPLOAD {design} {revision} 1 {rows.size}"
  for row in rows.bytes { request.add("\n{row.hex(2)}") }
  request
}

// ## Signing in

test "nothing is done for a client that hasn't signed in" {
  with_server(() => {
    for (greeting, refusal) in [("OFFICE wrong", "denied"), ("DESIGN bath", "bad")] {
      reply = write_bytes(refusal, "{greeting}\n{upload("bath", 1, "a")}\n", 1s)
      expect reply.bytes() == "ERR {refusal}\n"
      expect reply.is_closed()
    }

    open_office("office")
    expect send("office", "DESIGN bath") == "ERR missing"
  })
}

// ## Designs

test "revisions are numbered in order, keep their width, and never change" {
  with_server(() => {
    open_office("office")
    expect send("office", "DESIGN bath") == "ERR missing"
    expect send("office", upload("bath", 2, "ab")) == "ERR gap"
    expect send("office", upload("bath", 1, "ab")) == "OK"
    expect send("office", upload("bath", 2, "abc")) == "OK"
    expect send("office", upload("bath", 1, "ab")) == "OK"
    expect send("office", upload("bath", 1, "ba")) == "ERR conflict"
    expect send("office", upload("bath", 4, "ab")) == "ERR gap"
    expect send("office", "UPLOAD bath 3 2 1\nffff") == "ERR width"
    expect send("office", upload("bath-mat", 1, "a")) == "OK"

    power_loss()
    start([])
    open_office("later")
    expect send("later", "DESIGN bath") == "OK 2 1 3"
  })
}

test "a malformed request closes the connection, and the lines after it aren't run" {
  with_server(() => {
    for index, request in [
      "HELLO",
      "ORDER hotel bath 0",
      "ORDER hotel bath 1000001",
      "UPLOAD Bath 1 1 1\nff",
      "UPLOAD bath 0 1 1\nff",
      "UPLOAD bath 1 0 1\n",
      "UPLOAD bath 1 1 0",
      "UPLOAD bath 1 1 65536",
      "UPLOAD bath 1 4096 8193",
      "UPLOAD bath 1 1 1\nffff",
      "UPLOAD bath 1 1 1\nzz",
    ] {
      open_office("office-{index}")
      reply = write_bytes("office-{index}", "{request}\n{upload("bath", 1, "a")}\n", 1s)
      expect reply.bytes() == "ERR bad\n"
      expect reply.is_closed()
    }

    open_office("office")
    expect send("office", "DESIGN bath") == "ERR missing"
  })
}

test "an upload that's cut short saves nothing" {
  with_server(() => {
    for connection in ["dropped", "office"] { open_office(connection) }
    expect send("dropped", "UPLOAD bath 1 1 2\nff") == ""
    close("dropped")
    expect send("office", "DESIGN bath") == "ERR missing"
  })
}

test "when two designers upload the same revision at once, one is told" {
  with_server(() => {
    for connection in ["ab", "cd"] { open_office(connection) }
    replies =
      simulate(only: [], () => tasks.map(["ab", "cd"], rows => send(rows, upload("bath", 1, rows))))
    expect replies.sorted() == ["ERR conflict", "OK"]
  })
}

// ## Orders

test "an order needs a design, and can be sent twice but not altered" {
  with_server(() => {
    open_office("office")
    expect send("office", "ORDER hotel bath 3") == "ERR missing"
    expect send("office", "STATUS hotel") == "ERR missing"
    for design in ["bath", "hand"] { expect send("office", upload(design, 1, "ab")) == "OK" }
    for _ in 0..2 { expect send("office", "ORDER hotel bath 3") == "OK" }
    expect send("office", "ORDER hotel bath 4") == "ERR conflict"
    expect send("office", "ORDER hotel hand 3") == "ERR conflict"
    expect send("office", "STATUS hotel") == "OK 0 3 3 bath 0"
  })
}
