// How a request's line is read, and what's done about one that's malformed.
import server/scenarios { write_bytes }
import ./mill {
  begin_spa, exchange, feed, open_loom, open_office, place_order, send, upload, with_server,
}

with scenarios

test "a malformed request closes the connection, and the lines after it aren't run" {
  with_server(() => {
    for index, request in [
      "HELLO",
      "ORDER hotel bath 0",
      "ORDER hotel bath 1000001",
      "AMEND hotel 0",
      "AMEND hotel 1000001",
      "AMEND hotel -1",
      "AMEND hotel",
      "AMEND hotel 1 1",
      "AMEND Hotel 1",
      "CUT hotel a",
      "CUT hotel a 0",
      "REJECT hotel s2 a 0 0",
      "REJECT hotel S2 a 1 0",
      "REJECT hotel s2 a 1 -1",
      "REJECT hotel s2 a 1",
      "PASS hotel",
      "PASS hotel S2",
      "SECONDS",
      "SECONDS Hotel",
      "UPLOAD Bath 1 1 1\nff",
      "UPLOAD bath 0 1 1\nff",
      "UPLOAD bath 1 0 1\n",
      "UPLOAD bath 1 1 0",
      "UPLOAD bath 1 1 65536",
      "UPLOAD bath 1 4096 8193",
      "UPLOAD bath 1 1 1\nffff",
      "UPLOAD bath 1 1 1\nzz",
    ] {
      open_office("office-{index}")
      reply = write_bytes("office-{index}", "{request}\n{upload("bath", 1, "a")}\n", 1s)
      expect reply.bytes() == "ERR bad\n"
      expect reply.is_closed()
    }

    open_office("office")
    expect send("office", "DESIGN bath") == "ERR missing"
  })
}

test "a loom's malformed request closes the connection, and changes nothing" {
  with_server(() => {
    place_order("ab", 1)
    _ = open_loom("a")
    expect feed("a", 0) == "ab"
    requests: List<List<u8>> = [
      "",
      "WOVEN",
      "WOVEN 2 2",
      "WOVEN -1",
      "WOVEN 2x",
      "WOVEN 18446744073709551618",
      "BACK 72088500001",
      "FEED 0 9223372036854775807",
      concat(["WOVEN 2", [0xff]]),
      concat(["WOVEN 2", " ".repeat(600)]),
    ]

    for index, request in requests {
      expect open_loom("a-{index}") == "OK 0 2 1"
      reply = write_bytes("a-{index}", concat([request, "\nWOVEN 2\n"]), 1s)
      expect reply.bytes() == "ERR bad\n" and reply.is_closed()
    }

    expect send("office", "STATUS hotel") == "OK 0 1 0 bath 1\na 0 0 2 1"
  })
}

test "a name, a revision or a width is malformed once it's past its limit" {
  with_server(() => {
    begin_spa()
    cases: List<(Text, Text)> = [
      ("ORDER {"x".repeat(64)} bath 1", "OK"),
      ("ORDER {"x".repeat(65)} bath 1", "ERR bad"),
      (upload("bath", 10_000, "a"), "ERR gap"),
      (upload("bath", 10_001, "a"), "ERR bad"),
      ("UPLOAD hand 1 4097 1", "ERR bad"),
    ]

    for index, (request, reply) in cases {
      open_office("office-{index}")
      exchange("office-{index}", [(request, reply)])
    }
  })
}

test "extra spaces, carriage returns and capitals in hex make no difference" {
  with_server(() => {
    begin_spa()
    exchange("office", [
      ("UPLOAD  hand 1 2 1\r\nABcd\r", "OK"),
      ("UPLOAD hand 1 2 1\nabcd", "OK"),
      ("DESIGN hand", "OK 1 2 1"),
    ])
  })
}
