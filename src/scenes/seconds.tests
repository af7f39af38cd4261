// Rejecting, passing and listing seconds.
import runtime
import tasks
import server/scenarios
import ./mill {
  exchange, feed, loom_token, numbered_rows, open_loom, open_office, place_order,
  restart_and_open_office, send, send_at_once, upload, weave, weave_into_second_cloth, with_server,
}

with scenarios

test "a towel that's rejected after its cloth is cut off stops counting, and is made up once" {
  with_server(() => {
    weave_into_second_cloth()
    exchange("office", [
      ("REJECT hotel s1 a 1 1", "OK"),
      ("REJECT hotel s1 a 1 1", "OK"),
      ("STATUS hotel", "OK 1 5 3 bath 1\na 0 9 10 2"),
    ])

    expect send("a-again", "WOVEN 10") == "OK 2 5"
    exchange("office", [
      ("CLOSE hotel", "OK 2 5 3 bath 1 closed\na 1 10 10 2"),
      ("REJECT hotel s1 a 1 1", "ERR missing"),
      ("REJECT hotel s2 a 1 0", "ERR missing"),
    ])
  })
}

test "a slip is for one finished towel of one order, and isn't used up by a refusal" {
  with_server(() => {
    weave_into_second_cloth()
    exchange("office", [
      ("REJECT hotel s1 a 2 0", "ERR missing"),
      ("CUT hotel a 2", "OK"),
      ("REJECT hotel s1 a 2 0", "ERR missing"),
      ("REJECT hotel s1 a 1 2", "ERR missing"),
      ("REJECT hotel s1 a 1 9223372036854775807", "ERR missing"),
      ("REJECT hotel s1 a 3 0", "ERR missing"),
      ("REJECT hotel s1 b 1 0", "ERR missing"),
      ("REJECT spa s1 a 1 0", "ERR missing"),
      ("REJECT hotel s1 a 1 0", "OK"),
      ("REJECT hotel s1 a 1 1", "ERR conflict"),
      ("REJECT hotel s1 b 1 0", "ERR conflict"),
      ("REJECT hotel s2 a 1 0", "ERR conflict"),
      ("REJECT hotel s2 a 1 1", "OK"),
      ("STATUS hotel", "OK 0 5 5 bath 0"),
      ("ORDER hotel-2 bath 1", "OK"),
      ("REJECT hotel-2 s1 a 1 0", "ERR missing"),
    ])
  })
}

test "a second that's backed into is unfinished, and doesn't count once it's woven again" {
  with_server(() => {
    place_order("0123456789", 5)
    for loom in ["a", "b"] { _ = open_loom(loom) }
    expect weave("a", 0, 2) == "OK 2 5"
    for towel in 0..2 {
      expect send("office", "REJECT hotel s{towel} a 1 {towel}") == "OK"
    }

    expect send("a", "BACK 15") == "OK 0 5"
    expect weave("b", 0, 1) == "OK 1 5"
    expect feed("a", 15) == "56789"
    expect feed("a", 20) == "0123456789"
    expect feed("a", 30) == "ERR early"
    exchange("office", [
      ("REJECT hotel s2 a 1 1", "ERR conflict"),
      ("REJECT hotel s2 a 1 2", "ERR missing"),
      ("STATUS hotel", "OK 1 5 3 bath 2\na 0 15 30 1\nb 1 10 10 1"),
    ])

    report = each("WOVEN", "BACK")
    expect send("a", "{report} 30") == "OK 2 5"
    expect send("office", "CLOSE hotel") == "OK 2 5 3 bath 2 closed\na 1 30 30 1\nb 1 10 10 1"
  })
}

test "an order that's closed keeps an unfinished second, and not one that was undone" {
  with_server(() => {
    place_order("0123456789", 2)
    _ = open_loom("a")
    expect weave("a", 0, 2) == "OK 2 2"
    for towel in 0..2 {
      expect send("office", "REJECT hotel s{towel} a 1 {towel}") == "OK"
    }

    expect send("a", "BACK 1") == "OK 0 2"
    exchange("office", [
      ("SECONDS hotel", "OK 2\ns0 a 1 0 second\ns1 a 1 1 gone"),
      ("CLOSE hotel", "OK 0 2 2 bath 1 closed\na 0 1 1 1"),
      ("SECONDS hotel", "OK 2\ns0 a 1 0 second\ns1 a 1 1 gone"),
    ])
  })
}

test "seconds that are undone or cut off unfinished don't go back to the order again" {
  with_server(() => {
    place_order("0123456789", 4)
    _ = open_loom("a")
    expect weave("a", 0, 4) == "OK 4 4"
    for towel in [0, 1, 3] {
      expect send("office", "REJECT hotel s{towel} a 1 {towel}") == "OK"
    }

    expect send("a", "BACK 10") == "OK 0 4"
    expect send("office", "STATUS hotel") == "OK 0 4 4 bath 1\na 0 10 10 1"

    // The towel that's woven in a second's place is an ordinary one, whatever is repeated.
    expect weave("a", 10, 1) == "OK 1 4"
    expect send("office", "REJECT hotel s1 a 1 1") == "OK"
    expect send("office", "STATUS hotel") == "OK 1 4 3 bath 1\na 1 20 20 1"

    expect send("office", "REJECT hotel s4 a 1 1") == "OK"
    expect send("a", "BACK 19") == "OK 0 4"
    exchange("office", [
      ("CUT hotel a 1", "OK"),
      ("REJECT hotel s5 a 1 0", "ERR conflict"),
      ("REJECT hotel s5 a 1 1", "ERR missing"),
      ("STATUS hotel", "OK 0 4 4 bath 0"),
    ])
  })
}

test "a second that's passed while it's unfinished counts once its last row is woven" {
  with_server(() => {
    place_order("0123456789", 2)
    _ = open_loom("a")
    expect weave("a", 0, 1) == "OK 1 2"
    expect send("office", "REJECT hotel s1 a 1 0") == "OK"
    expect send("a", "BACK 5") == "OK 0 2"
    exchange("office", [
      ("PASS hotel s1", "OK"),
      ("REJECT hotel s2 a 1 0", "ERR missing"),
      ("STATUS hotel", "OK 0 2 1 bath 1\na 0 5 5 1"),
    ])

    expect feed("a", 5) == "56789"
    expect send("a", "WOVEN 10") == "OK 1 2"
    expect send("a", "BACK 0") == "OK 0 2"
    exchange("office", [("PASS hotel s1", "OK"), ("STATUS hotel", "OK 0 2 2 bath 1\na 0 0 0 1")])
  })
}

test "a second can't be passed while every towel is started, but can once one is given back" {
  with_server(() => {
    place_order("0123456789", 1)
    _ = open_loom("a")
    expect weave("a", 0, 1) == "OK 1 1"
    for request in ["REJECT hotel s1 a 1 0", "PASS hotel s1", "REJECT hotel s2 a 1 0"] {
      expect send("office", request) == "OK"
    }

    expect feed("a", 10) == "0123456789"
    exchange("office", [
      ("PASS hotel s2", "ERR done"),
      ("PASS hotel s1", "OK"),
      ("PASS hotel s3", "ERR missing"),
      ("PASS spa s2", "ERR missing"),
      ("CUT hotel a 1", "OK"),
      ("PASS hotel s2", "OK"),
      ("STATUS hotel", "OK 1 1 0 bath 0"),
    ])
  })
}

test "an order's seconds are rejected, undone, passed, cut off and listed, through two crashes" {
  with_server(() => {
    open_office("office")
    expect send("office", upload("bath", 1, numbered_rows(0))) == "OK"
    exchange("office", [("ORDER hotel bath 3", "OK"), ("SECONDS hotel", "OK 0")])
    _ = open_loom("a")
    expect weave("a", 0, 3) == "OK 3 3"
    expect feed("a", 30) == "ERR done"
    exchange("office", [
      ("REJECT hotel s1 a 1 1", "OK"),
      ("REJECT hotel s1 a 1 1", "OK"),
      ("STATUS hotel", "OK 2 3 1 bath 1\na 2 30 30 1"),
    ])

    expect send("office", upload("bath", 2, numbered_rows(10))) == "OK"
    expect feed("a", 30, 100, line: "OK 28 10 3 0 2") == numbered_rows(10)
    exchange("office", [("PASS hotel s1", "ERR done"), ("REJECT hotel s2 a 1 3", "ERR missing")])
    expect send("a", "WOVEN 40") == "OK 3 3"
    exchange("office", [
      ("REJECT hotel s1 a 1 0", "ERR conflict"),
      ("REJECT hotel s1 b 1 0", "ERR conflict"),
      ("REJECT hotel s2 a 1 1", "ERR conflict"),
      ("REJECT hotel s2 a 1 4", "ERR missing"),
      ("REJECT hotel s2 a 2 0", "ERR missing"),
      ("REJECT hotel s2 b 1 0", "ERR missing"),
      ("PASS hotel s2", "ERR missing"),
      ("SECONDS spa", "ERR missing"),
      ("SECONDS hotel", "OK 1\ns1 a 1 1 second"),
    ])

    // The loom backs up into the second, and then undoes it.
    expect send("a", "BACK 15") == "OK 1 3"
    expect feed("a", 15, 100, line: "OK 23 5 1 5 1") == numbered_rows(0)[5..]
    exchange("a", [("WOVEN 20", "OK 1 3"), ("BACK 10", "OK 1 3")])
    exchange("office", [
      ("STATUS hotel", "OK 1 3 2 bath 1\na 1 10 10 1"),
      ("PASS hotel s1", "ERR missing"),
    ])

    expect feed("a", 10, 100, line: "OK 28 10 1 0 2") == numbered_rows(10)
    expect send("a", "WOVEN 20") == "OK 2 3"
    exchange("office", [
      ("REJECT hotel s1 a 1 1", "OK"),
      ("STATUS hotel", "OK 2 3 1 bath 1\na 2 20 20 1"),
      ("CUT hotel a 1", "OK"),
      ("REJECT hotel s2 a 1 1", "OK"),
      ("STATUS hotel", "OK 1 3 2 bath 0"),
      ("PASS hotel s2", "OK"),
      ("STATUS hotel", "OK 2 3 1 bath 0"),
      ("REJECT hotel s10 a 1 1", "OK"),
    ])

    restart_and_open_office()
    exchange("office", [
      ("PASS hotel s2", "OK"),
      ("REJECT hotel s2 a 1 1", "OK"),
      ("STATUS hotel", "OK 1 3 2 bath 0"),
    ])

    // Another loom's second is cut off unfinished.
    _ = open_loom("b")
    expect weave("b", 0, 1) == "OK 2 3"
    expect send("office", "REJECT hotel s4 b 1 0") == "OK"
    expect send("b", "BACK 5") == "OK 1 3"
    final_list = "OK 4\ns1 a 1 1 gone\ns10 a 1 1 second\ns2 a 1 1 passed\ns4 b 1 0 gone"
    exchange("office", [
      ("CUT hotel b 1", "OK"),
      ("STATUS hotel", "OK 1 3 2 bath 0"),
      ("CLOSE hotel", "OK 1 3 2 bath 0 closed"),
      ("REJECT hotel s5 a 1 0", "ERR missing"),
      ("REJECT hotel s10 a 1 1", "ERR missing"),
      ("PASS hotel s10", "ERR missing"),
      ("PASS hotel s2", "ERR missing"),
      ("SECONDS hotel", final_list),
    ])

    restart_and_open_office()
    expect send("office", "SECONDS hotel") == final_list
  })
}

test "orders, looms and slips whose names begin alike are kept apart, and listed in byte order" {
  with_server(() => {
    place_order("0123456789", 3)
    expect send("office", "ORDER hotel-2 bath 3") == "OK"
    _ = open_loom("a")
    expect weave("a", 0, 3) == "OK 3 3"
    _ = send("a-2", "LOOM {loom_token("a")} hotel-2")
    expect weave("a-2", 0, 1) == "OK 1 3"
    for towel, slip in ["s0", "s-", "s"] {
      expect send("office", "REJECT hotel {slip} a 1 {towel}") == "OK"
    }

    expect send("office", "REJECT hotel-2 s a 1 0") == "OK"
    expect send("a-2", "BACK 0") == "OK 0 3"
    exchange("office", [
      ("SECONDS hotel", "OK 3\ns a 1 2 second\ns- a 1 1 second\ns0 a 1 0 second"),
      ("SECONDS hotel-2", "OK 1\ns a 1 0 gone"),
    ])
  })
}

test "when the store is full, only a new slip that would be accepted is told so" {
  with_server(() => {
    weave_into_second_cloth()
    expect send("office", "REJECT hotel s1 a 1 0") == "OK"
    runtime.simulate_memory_shortage(true)
    exchange("office", [
      ("ORDER spa bath 1", "ERR full"),
      ("REJECT hotel s2 a 1 1", "ERR full"),
      ("REJECT hotel s1 a 1 0", "OK"),
      ("REJECT hotel s2 a 1 0", "ERR conflict"),
      ("REJECT hotel s2 a 1 2", "ERR missing"),
      ("STATUS hotel", "OK 1 5 3 bath 1\na 0 9 10 2"),
    ])

    for _ in 0..2 { expect send("office", "PASS hotel s1") == "OK" }
    runtime.simulate_memory_shortage(false)
    expect send("office", "REJECT hotel s2 a 1 1") == "OK"
  })
}

test "when two clerks reject a towel as its loom undoes it, it's made up once" {
  with_server(() => {
    place_order("0123456789", 1)
    open_office("clerk")
    _ = open_loom("a")
    expect weave("a", 0, 1) == "OK 1 1"
    replies = send_at_once([
      ("office", "REJECT hotel s1 a 1 0"),
      ("clerk", "REJECT hotel s2 a 1 0"),
      ("a", "BACK 0"),
    ])

    expect replies[2] == "OK 0 1"
    expect send("office", "STATUS hotel") == "OK 0 1 1 bath 1\na 0 0 0 1"
    expect send("office", "SECONDS hotel") == match (replies[0], replies[1]) {
      ("OK", "ERR conflict" | "ERR missing") => "OK 1\ns1 a 1 0 gone"
      ("ERR conflict" | "ERR missing", "OK") => "OK 1\ns2 a 1 0 gone"
      ("ERR missing", "ERR missing") => "OK 0"
      else => panic("the clerks were told {replies}")
    }
  })
}

test "when a second is passed as a loom asks to make it up, only one of them succeeds" {
  with_server(() => {
    place_order("0123456789", 1)
    _ = open_loom("a")
    expect weave("a", 0, 1) == "OK 1 1"
    expect send("office", "REJECT hotel s1 a 1 0") == "OK"
    (passed, rows) = simulate(
      only: [],
      () => tasks.all(() => send("office", "PASS hotel s1"), () => feed("a", 10)),
    )
    expect (passed, rows) == ("OK", "ERR done") or (passed, rows) == ("ERR done", "0123456789")
  })
}
