// Cutting a cloth off its loom.
import server/scenarios { kill, start }
import ./mill {
  feed, loom_token, open_loom, open_office, place_order, send, send_at_once,
  weave_into_second_cloth, with_server,
}

with scenarios

test "when a broken loom's cloth is cut off, another loom weaves the towel that it left" {
  with_server(() => {
    place_order("rows", 2)
    for loom in ["a", "b"] { _ = open_loom(loom) }
    for pick in [0, 4] { expect feed("a", pick) == "rows" }
    expect send("a", "WOVEN 6") == "OK 1 2"
    expect feed("b", 0) == "ERR done"

    for _ in 0..2 { expect send("office", "CUT hotel a 1") == "OK" }
    expect send("a", "WOVEN 8") == "ERR missing"
    expect feed("b", 0) == "rows"
    expect send("b", "WOVEN 4") == "OK 2 2"

    expect open_loom("a-mended") == "OK 0 0 1"
    expect send("a-mended", "WOVEN 8") == "ERR ahead"
    expect send("a-mended", "BACK 0") == "OK 2 2"
  })
}

test "a repeated cut leaves the loom's next cloth alone, even after a restart" {
  with_server(() => {
    weave_into_second_cloth()
    expect send("office", "CUT hotel a 1") == "OK"
    expect send("office", "STATUS hotel") == "OK 2 5 2 bath 1\na 0 9 10 2"
    expect send("a-again", "WOVEN 10") == "OK 3 5"

    kill()
    start([])
    open_office("later")
    expect send("later", "CUT hotel a 1") == "OK"
    expect send("later", "STATUS hotel") == "OK 3 5 2 bath 1\na 1 10 10 2"
  })
}

test "a cloth can't be cut until it has begun" {
  with_server(() => {
    weave_into_second_cloth()
    for request in ["CUT hotel a 3", "CUT hotel a 9223372036854775807", "CUT hotel b 1"] {
      expect send("office", request) == "ERR missing"
    }

    // The third cloth begins when the loom signs in, and not when the second is cut.
    expect send("office", "CUT hotel a 2") == "OK"
    expect send("office", "CUT hotel a 3") == "ERR missing"
    for connection in ["a-third", "a-fourth", "b"] { expect open_loom(connection) == "OK 0 0 1" }
    expect send("office", "STATUS hotel") == "OK 2 5 3 bath 2\na 0 0 0 3\nb 0 0 0 1"
    expect send("office", "CUT hotel a 3") == "OK"
  })
}

test "when two clerks cut the same cloth as its loom signs in, only that cloth is cut" {
  with_server(() => {
    weave_into_second_cloth()
    open_office("clerk")
    requests: List<(Str, Str)> = [
      ("office", "CUT hotel a 2"),
      ("a-new", "LOOM {loom_token("a")} hotel"),
      ("clerk", "CUT hotel a 2"),
    ]
    replies = send_at_once(requests)
    expect replies == ["OK", "OK 0 0 1", "OK"] or replies == ["OK", "OK 9 10 1", "OK"]
    expect send("office", "STATUS hotel")
      == if replies[1] == "OK 0 0 1" { "OK 2 5 3 bath 1\na 0 0 0 3" } else { "OK 2 5 3 bath 0" }
  })
}

test "when a loom reports a towel as its cloth is cut off, the towel counts only if it's told so" {
  with_server(() => {
    place_order("rows", 2)
    _ = open_loom("a")
    expect feed("a", 0) == "rows"
    requests = [("a", "WOVEN 4"), ("office", "CUT hotel a 1")]
    replies = send_at_once(requests)
    expect replies == ["OK 1 2", "OK"] or replies == ["ERR missing", "OK"]
    expect send("office", "STATUS hotel")
      == if replies[0] == "OK 1 2" { "OK 1 2 1 bath 0" } else { "OK 0 2 2 bath 0" }
  })
}
