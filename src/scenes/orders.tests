// Placing and closing orders.
import server/scenarios { kill, start }
import ./mill {
  feed, open_loom, open_office, place_order, send, send_at_once, upload, weave_into_second_cloth,
  with_server,
}

with scenarios

test "an order needs a design, and can be sent twice but not altered" {
  with_server(() => {
    open_office("office")
    expect send("office", "ORDER hotel bath 3") == "ERR missing"
    expect send("office", "STATUS hotel") == "ERR missing"
    for design in ["bath", "hand"] { expect send("office", upload(design, 1, "ab")) == "OK" }
    for _ in 0..2 { expect send("office", "ORDER hotel bath 3") == "OK" }
    expect send("office", "ORDER hotel bath 4") == "ERR conflict"
    expect send("office", "ORDER hotel hand 3") == "ERR conflict"
    expect send("office", "STATUS hotel") == "OK 0 3 3 bath 0"
  })
}

test "closing an order stops its looms, and lets its design be discarded" {
  with_server(() => {
    place_order("rows", 2)
    expect send("office", upload("bath-mat", 1, "mat")) == "OK"
    _ = open_loom("a")
    expect feed("a", 0) == "rows"
    expect send("a", "WOVEN 4") == "OK 1 2"
    expect send("office", "DISCARD bath") == "ERR ordered"
    expect send("office", "CLOSE hotel") == "OK 1 2 1 bath 1 closed\na 1 4 4 1"
    expect feed("a", 4) == "ERR missing"

    expect send("office", "DISCARD bath") == "OK"
    for request in ["DESIGN bath", "DISCARD bath"] {
      expect send("office", request) == "ERR missing"
    }

    expect send("office", "ORDER hotel bath-mat 1") == "ERR conflict"
    expect feed("a", 0) == "ERR missing"
  })
}

test "a closed order's count is kept for good, and its name is never used again" {
  with_server(() => {
    weave_into_second_cloth()
    expect send("a-again", "WOVEN 10") == "OK 3 5"
    final_count = send("office", "CLOSE hotel")
    for request in ["CLOSE hotel", "STATUS hotel"] { expect send("office", request) == final_count }
    expect final_count == "OK 3 5 2 bath 1 closed\na 1 10 10 2"

    kill()
    start([])
    open_office("later")
    for request in ["CLOSE hotel", "STATUS hotel"] { expect send("later", request) == final_count }
    for quantity in [5, 6] {
      expect send("later", "ORDER hotel bath {quantity}") == "ERR conflict"
    }

    for request in ["CLOSE spa", "CUT hotel a 1", "CUT hotel a 2"] {
      expect send("later", request) == "ERR missing"
    }

    expect open_loom("a-later") == "ERR missing"
    expect send("later", "DISCARD bath") == "OK"
    expect send("later", "ORDER hotel bath 5") == "ERR conflict"
    expect send("later", "STATUS hotel") == final_count
  })
}

test "when a loom reports a towel as two clerks close its order, all three agree on the count" {
  with_server(() => {
    place_order("rows", 2)
    open_office("clerk")
    for loom in ["b", "a"] { _ = open_loom(loom) }
    expect feed("a", 0) == "rows"
    requests = [("office", "CLOSE hotel"), ("a", "WOVEN 4"), ("clerk", "CLOSE hotel")]
    replies = send_at_once(requests)
    counted = "OK 1 2 1 bath 2 closed\nb 0 0 0 1\na 1 4 4 1"
    missed = "OK 0 2 1 bath 2 closed\nb 0 0 0 1\na 0 0 4 1"
    expect replies == [counted, "OK 1 2", counted] or replies == [missed, "ERR missing", missed]
  })
}
