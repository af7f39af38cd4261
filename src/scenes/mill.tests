// Plays the office and the looms for the scenes in this folder, which run the real main on a
// simulated network, disk and clock.
import codec
import tasks
import server/scenarios { close, kill, start, write_bytes }
import ../firmware
import ../main

pub const office_token = "office-0123456789abcdef"

pub fn loom_token(loom: Str) -> Text { "loom-{loom}-0123456789abcdef" }

pub fn with_server(scenario: fn()) {
  scenarios.run(
    main.main,
    settings: [
      "--listen",
      "127.0.0.1:8090",
      "OFFICE_TOKENS=ann:{office_token}",
      "LOOM_TOKENS=a:{loom_token("a")},b:{loom_token("b")}",
    ],
    scenario,
  )
}

// ## Any client

// Sends a request on the named connection, which stays open. Returns the reply, which is empty if
// there wasn't one.
pub fn send(connection: Str, request: Str) -> Text {
  write_bytes(connection, "{request}\n", 10s).bytes().utf8_lossy().trim_end()
}

// Sends each request in turn, and checks its reply.
pub fn exchange(connection: Str, steps: [(Str, Str)]) {
  for (request, reply) in steps {
    expect (request, send(connection, request)) == (request, reply)
  }
}

// Sends each request on its own connection at the same time, and returns the replies.
pub fn send_at_once(requests: [(Str, Str)]) -> List<Text> {
  simulate(only: [], () => tasks.map(requests, ((from, request)) => send(from, request)))
}

// ## The office

pub fn open_office(connection: Str) { expect send(connection, "OFFICE {office_token}") == "OK" }

pub fn restart_and_open_office() {
  kill()
  start([])
  close("office")
  open_office("office")
}

// Ten rows whose hex counts up from `first`, as in 10, 11 and so on to 19.
pub fn numbered_rows(first: Int) -> Text {
  hex = List.filled_by(10, row => (first + row).zero_pad(2)).join("")
  (codec.from_hex(hex) else panic("they're digits")).utf8_lossy()
}

// Builds the upload of a design that's one byte wide, with a row for each letter.
pub fn upload(design: Str, revision: Int, rows: Str) -> Text {
  var request = "UPLOAD {design} {revision} 1 {rows.size}"
  for row in rows.bytes { request.add("\n{row.hex(2)}") }
  request
}

// Uploads the design "bath" and orders it for "hotel".
pub fn place_order(rows: Str, quantity: Int) {
  open_office("office")
  expect send("office", upload("bath", 1, rows)) == "OK"
  expect send("office", "ORDER hotel bath {quantity}") == "OK"
}

// ## The looms

// A connection's first letter is the loom that it belongs to.
pub fn open_loom(connection: Str) -> Text {
  send(connection, "LOOM {loom_token(connection[..1])} hotel")
}

// Whether the server has said just this and then closed the connection, without being sent
// anything.
pub fn was_replaced(connection: Str) -> Bool {
  reply = write_bytes(connection, "", 100ms)
  reply.bytes() == "ERR replaced\n" and reply.is_closed()
}

// Asks for a block, and returns the rows that it expands to, or else the reply. If a `line` is
// given, the reply has to begin with it.
pub fn feed(connection: Str, pick: Int, free_memory: Int = 1_000, line: Str? = none) -> Text {
  reply = write_bytes(connection, "FEED {pick} {free_memory}\n", 10s).bytes()
  (first, rest) = reply.cut('\n')
  if line is some(expected) { expect first.utf8_lossy() == expected }
  ["OK", size, rows, _, _, _] = first.utf8_lossy().words().list()[..] else return first.utf8_lossy()

  block = rest else panic("the line has no end")
  unpacked = firmware.unpack(block)
  expect size.to_int() == block.size and block.size <= free_memory
  expect unpacked.first_pick == pick and rows.to_int() == unpacked.threads().size
  unpacked.threads().utf8_lossy()
}

// Weaves this many more towels of ten rows, and returns the reply to the last report.
pub fn weave(connection: Str, first_pick: Int, towels: Int) -> Text {
  var reply = ""
  for pick in first_pick..first_pick + 10 * towels by 10 {
    expect feed(connection, pick).size == 10
    reply = send(connection, "WOVEN {pick + 10}")
  }

  reply
}

// The order "spa" is for five towels of ten rows. Loom a is fed two, and weaves 14 picks.
pub fn begin_spa() {
  open_office("office")
  exchange("office", [(upload("bath", 1, numbered_rows(0)), "OK"), ("ORDER spa bath 5", "OK")])
  expect send("a", "LOOM {loom_token("a")} spa") == "OK 0 0 1"
  for pick in [0, 10] { expect feed("a", pick) == numbered_rows(0) }
  expect send("a", "WOVEN 14") == "OK 1 5"
}

// Loom a weaves two towels of five, which are cut off, and 9 of the 10 rows of a third.
pub fn weave_into_second_cloth() {
  place_order("0123456789", 5)
  _ = open_loom("a")
  for pick in [0, 10] { expect feed("a", pick) == "0123456789" }
  expect send("a", "WOVEN 20") == "OK 2 5"
  expect send("office", "STATUS hotel") == "OK 2 5 3 bath 1\na 2 20 20 1"
  for _ in 0..2 { expect send("office", "CUT hotel a 1") == "OK" }

  expect open_loom("a-again") == "OK 0 0 1"
  expect feed("a-again", 0, 100) == "0123456789"
  expect send("a-again", "WOVEN 9") == "OK 2 5"
}
