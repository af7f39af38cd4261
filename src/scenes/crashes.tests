// Each of these runs many times, with a different crash, power cut or disk fault in `simulate`.
import server/scenarios
import ./mill {
  exchange, feed, open_loom, open_office, place_order, send, upload, weave_into_second_cloth,
  with_server,
}

with scenarios

test "whatever fails, a confirmed report is kept, and sending it again counts no second towel" {
  with_server(() => {
    place_order("rows", 2)
    _ = open_loom("a")
    expect feed("a", 0) == "rows"
    reply = simulate(() => send("a", "WOVEN 4"))

    position = open_loom("a-again")
    expect position == "OK 4 4 1" or (position == "OK 0 4 1" and reply != "OK 1 2")
    expect send("a-again", "WOVEN 4") == "OK 1 2"
  })
}

test "whatever fails, a confirmed back-up is kept, and the towel is counted once" {
  with_server(() => {
    place_order("rows", 2)
    _ = open_loom("a")
    expect feed("a", 0) == "rows"
    expect send("a", "WOVEN 4") == "OK 1 2"
    reply = simulate(() => send("a", "BACK 2"))

    position = open_loom("a-again")
    expect position == "OK 2 2 1" or (position == "OK 4 4 1" and reply != "OK 0 2")
    expect send("a-again", "BACK 2") == "OK 0 2"
    expect feed("a-again", 2) == "ws"
    expect send("a-again", "WOVEN 4") == "OK 1 2"
  })
}

test "whatever fails, a towel whose first block arrived keeps its revision" {
  with_server(() => {
    place_order("abcd", 1)
    _ = open_loom("a")
    first_rows = simulate(() => feed("a", 0, 20))

    open_office("office-again")
    expect send("office-again", upload("bath", 2, "wxyz")) == "OK"
    position = open_loom("a-again")
    if position == "OK 0 2 1" {
      expect feed("a-again", 2) == "cd"
    } else {
      expect position == "OK 0 0 1" and first_rows != "ab"
      expect feed("a-again", 0) == "wxyz"
    }
  })
}

test "whatever fails, a confirmed revision is kept, and one that isn't is whole or absent" {
  with_server(() => {
    place_order("abcd", 1)
    reply = simulate(() => send("office", upload("bath", 2, "xyz")))

    _ = open_loom("a")
    rows = feed("a", 0)
    expect rows == "xyz" or (rows == "abcd" and reply != "OK")
    open_office("office-again")
    expect send("office-again", upload("bath", 2, "xyz")) == "OK"
  })
}

test "whatever fails, a confirmed cut is kept, and its finished towel is counted once" {
  with_server(() => {
    place_order("rows", 3)
    _ = open_loom("a")
    for pick in [0, 4] { expect feed("a", pick) == "rows" }
    expect send("a", "WOVEN 6") == "OK 1 3"
    reply = simulate(() => send("office", "CUT hotel a 1"))

    open_office("office-again")
    status = send("office-again", "STATUS hotel")
    expect status == "OK 1 3 2 bath 0" or (status == "OK 1 3 1 bath 1\na 1 6 8 1" and reply != "OK")
    expect send("office-again", "CUT hotel a 1") == "OK"
    expect send("office-again", "STATUS hotel") == "OK 1 3 2 bath 0"
  })
}

test "whatever fails, a confirmed close is kept, and closing again gives the count" {
  with_server(() => {
    weave_into_second_cloth()
    reply = simulate(() => send("office", "CLOSE hotel"))

    open_office("office-again")
    status = send("office-again", "STATUS hotel")
    closed = "OK 2 5 2 bath 1 closed\na 0 9 10 2"
    expect status == closed or (status == "OK 2 5 2 bath 1\na 0 9 10 2" and reply != closed)
    expect send("office-again", "CLOSE hotel") == closed
  })
}

test "whatever fails, a slip and the count are saved together, and a repeat takes effect once" {
  with_server(() => {
    weave_into_second_cloth()
    expect send("office", "REJECT hotel s1 a 1 0") == "OK"
    (request, counts, list) = each(
      ("REJECT hotel s2 a 1 1", "OK 0 5 4", "OK 2\ns1 a 1 0 second\ns2 a 1 1 second"),
      ("PASS hotel s1", "OK 2 5 2", "OK 1\ns1 a 1 0 passed"),
    )
    reply = simulate(() => send("office", request))

    open_office("later")
    done = ["{counts} bath 1\na 0 9 10 2", "{list}"]
    not_done: List<Text> = ["OK 1 5 3 bath 1\na 0 9 10 2", "OK 1\ns1 a 1 0 second"]
    found = [send("later", "STATUS hotel"), send("later", "SECONDS hotel")]
    expect found == done or (found == not_done and reply != "OK")
    exchange("later", [(request, "OK"), ("STATUS hotel", done[0]), ("SECONDS hotel", done[1])])
  })
}

test "whatever fails, a confirmed quantity is kept, and a repeat moves unstarted only once" {
  with_server(() => {
    weave_into_second_cloth()
    (request, counts) = each(("AMEND hotel 9", "OK 2 9 6"), ("AMEND hotel 4", "OK 2 4 1"))
    reply = simulate(() => send("office", request))

    open_office("later")
    status = send("later", "STATUS hotel")
    amended = "{counts} bath 1\na 0 9 10 2"
    expect status == amended or (status == "OK 2 5 2 bath 1\na 0 9 10 2" and reply != "OK")
    exchange("later", [(request, "OK"), ("STATUS hotel", amended)])
  })
}
