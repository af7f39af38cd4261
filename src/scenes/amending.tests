// Changing an order's quantity.
import runtime
import tasks
import server/scenarios { close }
import ./mill {
  exchange, feed, numbered_rows, open_loom, open_office, place_order, restart_and_open_office, send,
  send_at_once, upload, weave, weave_into_second_cloth, with_server,
}

with scenarios

test "an order's quantity goes up and down as its looms weave, through a crash, until it's closed" {
  with_server(() => {
    open_office("office")
    expect send("office", upload("bath", 1, numbered_rows(0))) == "OK"
    expect send("office", "ORDER hotel bath 2") == "OK"
    _ = open_loom("a")
    expect weave("a", 0, 2) == "OK 2 2"
    expect feed("a", 20, 100) == "ERR done"
    exchange("office", [
      ("AMEND hotel 5", "OK"),
      ("AMEND hotel 5", "OK"),
      ("STATUS hotel", "OK 2 5 3 bath 1\na 2 20 20 1"),
    ])

    expect feed("a", 20, 100, line: "OK 28 10 2 0 1") == numbered_rows(0)
    expect send("a", "WOVEN 30") == "OK 3 5"
    exchange("office", [
      ("AMEND hotel 9", "OK"),
      ("AMEND hotel 4", "OK"),
      ("STATUS hotel", "OK 3 4 1 bath 1\na 3 30 30 1"),
    ])

    _ = open_loom("b")
    expect feed("b", 0, 100, line: "OK 28 10 0 0 1") == numbered_rows(0)
    exchange("b", [("WOVEN 10", "OK 4 4"), ("FEED 10 100", "ERR done")])
    exchange("office", [
      ("ORDER hotel bath 4", "OK"),
      ("ORDER hotel bath 2", "ERR conflict"),
      ("AMEND spa 4", "ERR missing"),
    ])

    for request in ["AMEND hotel 0", "AMEND hotel 1000001", "AMEND hotel"] {
      expect send("office", request) == "ERR bad"
      close("office")
      open_office("office")
    }

    looms = "a 2 30 30 1\nb 1 10 10 1"
    exchange("office", [
      ("REJECT hotel s1 a 1 0", "OK"),
      ("AMEND hotel 1000000", "OK"),
      ("STATUS hotel", "OK 3 1000000 999997 bath 2\n{looms}"),
      ("AMEND hotel 6", "OK"),
    ])

    restart_and_open_office()
    final_count = "OK 4 6 2 bath 2 closed\na 3 30 30 1\nb 1 10 10 1"
    exchange("office", [
      ("STATUS hotel", "OK 3 6 3 bath 2\n{looms}"),
      ("SECONDS hotel", "OK 1\ns1 a 1 0 second"),
      ("PASS hotel s1", "OK"),
      ("CLOSE hotel", final_count),
      ("AMEND hotel 6", "ERR missing"),
      ("AMEND hotel 7", "ERR missing"),
      ("STATUS hotel", final_count),
    ])
  })
}

test "a quantity can't go below the towels that are started, until some are given back" {
  with_server(() => {
    weave_into_second_cloth()
    exchange("office", [
      ("AMEND hotel 2", "ERR done"),
      ("STATUS hotel", "OK 2 5 2 bath 1\na 0 9 10 2"),
      ("AMEND hotel 3", "OK"),
      ("STATUS hotel", "OK 2 3 0 bath 1\na 0 9 10 2"),
    ])

    exchange("a-again", [("FEED 10 100", "ERR done"), ("BACK 0", "OK 2 3")])
    exchange("office", [
      ("AMEND hotel 1", "ERR done"),
      ("AMEND hotel 2", "OK"),
      ("STATUS hotel", "OK 2 2 0 bath 1\na 0 0 0 2"),
    ])
  })
}

test "a lower quantity may take the towel that was to make up a second, which then stays one" {
  with_server(() => {
    place_order("0123456789", 2)
    _ = open_loom("a")
    expect weave("a", 0, 2) == "OK 2 2"
    exchange("office", [
      ("REJECT hotel s1 a 1 1", "OK"),
      ("AMEND hotel 1", "OK"),
      ("PASS hotel s1", "ERR done"),
      ("STATUS hotel", "OK 1 1 0 bath 1\na 1 20 20 1"),
    ])

    exchange("a", [("BACK 10", "OK 1 1"), ("FEED 10 100", "ERR done")])
    expect send("office", "STATUS hotel") == "OK 1 1 0 bath 1\na 1 10 10 1"
  })
}

test "a quantity can be changed when the store is full" {
  with_server(() => {
    weave_into_second_cloth()
    runtime.simulate_memory_shortage(true)
    exchange("office", [
      ("ORDER spa bath 1", "ERR full"),
      ("AMEND hotel 3", "OK"),
      ("AMEND hotel 1000000", "OK"),
      ("STATUS hotel", "OK 2 1000000 999997 bath 1\na 0 9 10 2"),
    ])
  })
}

test "when a quantity is lowered as a loom asks for the last towel, only one of them succeeds" {
  with_server(() => {
    place_order("0123456789", 2)
    _ = open_loom("a")
    expect weave("a", 0, 1) == "OK 1 2"
    (amended, rows) = simulate(
      only: [],
      () => tasks.all(() => send("office", "AMEND hotel 1"), () => feed("a", 10)),
    )
    expect (amended, rows, send("office", "STATUS hotel"))
      == if amended == "OK" {
        ("OK", "ERR done", "OK 1 1 0 bath 1\na 1 10 10 1")
      } else {
        ("ERR done", "0123456789", "OK 1 2 0 bath 1\na 1 10 20 1")
      }
  })
}

test "when two clerks amend an order as it's closed, it ends with a quantity that was confirmed" {
  with_server(() => {
    place_order("rows", 2)
    for clerk in ["bo", "cy"] { open_office(clerk) }
    replies =
      send_at_once([("bo", "AMEND hotel 3"), ("office", "CLOSE hotel"), ("cy", "AMEND hotel 4")])

    quantities: List<Int> = match (replies[0], replies[2]) {
      ("OK", "OK") => [3, 4]
      ("OK", "ERR missing") => [3]
      ("ERR missing", "OK") => [4]
      ("ERR missing", "ERR missing") => [2]
      else => panic("the clerks were told {replies}")
    }

    expect quantities.any(quantity => replies[1] == "OK 0 {quantity} {quantity} bath 0 closed")
    expect send("office", "STATUS hotel") == replies[1]
  })
}
