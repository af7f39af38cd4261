// These tests run the real main on a simulated network, disk and clock.
import runtime
import tasks
import server/scenarios { close, kill, power_loss, start, wait, write_bytes }
import ./scenes/mill {
  exchange, feed, loom_token, numbered_rows, office_token, open_loom, open_office, place_order,
  restart_and_open_office, send, send_at_once, upload, was_replaced, weave, weave_into_second_cloth,
  with_server,
}

with scenarios

// ## Signing in

test "nothing is done for a client that hasn't signed in" {
  with_server(() => {
    for (greeting, refusal) in [
      ("OFFICE wrong", "denied"),
      ("DESIGN bath", "bad"),
      ("OFFICE {loom_token("a")}", "denied"),
      ("LOOM {office_token} hotel", "denied"),
      ("LOOM {loom_token("a")} hotel", "missing"),
    ] {
      reply = write_bytes(greeting, "{greeting}\n{upload("bath", 1, "a")}\n", 1s)
      expect reply.bytes() == "ERR {refusal}\n"
      expect reply.is_closed()
    }

    open_office("office")
    expect send("office", "DESIGN bath") == "ERR missing"
  })
}

test "a stranger learns nothing of the tokens, or of which orders there are" {
  with_server(() => {
    if each(false, true) { place_order("ab", 1) }
    for token in [office_token, loom_token("a")] {
      for guess in [token[..token.size - 1], "{token}0", token.upper_ascii(), "x".repeat(32)] {
        for greeting in ["OFFICE {guess}", "LOOM {guess} hotel", "LOOM {guess} spa"] {
          reply = write_bytes("stranger", "{greeting}\n", 10s)
          expect reply.bytes() == "ERR denied\n" and reply.is_closed()
          close("stranger")
        }
      }
    }

    // Nor do those guesses lock anyone out.
    open_office("ann")
  })
}

// ## Designs

test "revisions are numbered in order, keep their width, and never change" {
  with_server(() => {
    open_office("office")
    expect send("office", "DESIGN bath") == "ERR missing"
    expect send("office", upload("bath", 2, "ab")) == "ERR gap"
    expect send("office", upload("bath", 1, "ab")) == "OK"
    expect send("office", upload("bath", 2, "abc")) == "OK"
    expect send("office", upload("bath", 1, "ab")) == "OK"
    expect send("office", upload("bath", 1, "ba")) == "ERR conflict"
    expect send("office", upload("bath", 4, "ab")) == "ERR gap"
    expect send("office", "UPLOAD bath 3 2 1\nffff") == "ERR width"
    expect send("office", upload("bath-mat", 1, "a")) == "OK"

    power_loss()
    start([])
    open_office("later")
    expect send("later", "DESIGN bath") == "OK 2 1 3"
  })
}

test "a malformed request closes the connection, and the lines after it aren't run" {
  with_server(() => {
    for index, request in [
      "HELLO",
      "ORDER hotel bath 0",
      "ORDER hotel bath 1000001",
      "AMEND hotel 0",
      "AMEND hotel 1000001",
      "AMEND hotel -1",
      "AMEND hotel",
      "AMEND hotel 1 1",
      "AMEND Hotel 1",
      "CUT hotel a",
      "CUT hotel a 0",
      "REJECT hotel s2 a 0 0",
      "REJECT hotel S2 a 1 0",
      "REJECT hotel s2 a 1 -1",
      "REJECT hotel s2 a 1",
      "PASS hotel",
      "PASS hotel S2",
      "SECONDS",
      "SECONDS Hotel",
      "UPLOAD Bath 1 1 1\nff",
      "UPLOAD bath 0 1 1\nff",
      "UPLOAD bath 1 0 1\n",
      "UPLOAD bath 1 1 0",
      "UPLOAD bath 1 1 65536",
      "UPLOAD bath 1 4096 8193",
      "UPLOAD bath 1 1 1\nffff",
      "UPLOAD bath 1 1 1\nzz",
    ] {
      open_office("office-{index}")
      reply = write_bytes("office-{index}", "{request}\n{upload("bath", 1, "a")}\n", 1s)
      expect reply.bytes() == "ERR bad\n"
      expect reply.is_closed()
    }

    open_office("office")
    expect send("office", "DESIGN bath") == "ERR missing"
  })
}

test "an upload that's cut short saves nothing" {
  with_server(() => {
    for connection in ["dropped", "office"] { open_office(connection) }
    expect send("dropped", "UPLOAD bath 1 1 2\nff") == ""
    close("dropped")
    expect send("office", "DESIGN bath") == "ERR missing"
  })
}

test "a repeat has to match in every row and in its width" {
  with_server(() => {
    open_office("office")
    expect send("office", upload("bath", 1, "abcd")) == "OK"
    for rows in ["xbcd", "abxd", "abcx", "abc", "abcde"] {
      expect send("office", upload("bath", 1, rows)) == "ERR conflict"
    }

    expect send("office", "UPLOAD bath 1 2 2\n6162\n6364") == "ERR conflict"
    expect send("office", upload("bath", 1, "abcd")) == "OK"
  })
}

test "if a design is discarded during a repeat, the repeat is stored or loses to a newer upload" {
  with_server(() => {
    for connection in ["slow", "office"] { open_office(connection) }
    expect send("slow", upload("bath", 1, "ab")) == "OK"
    expect send("slow", "UPLOAD bath 1 1 2\n61") == ""
    expect send("office", "DISCARD bath") == "OK"
    is_replaced = each(false, true)
    if is_replaced { expect send("office", upload("bath", 1, "xb")) == "OK" }
    expect send("slow", "62") == if is_replaced { "ERR conflict" } else { "OK" }

    expect send("office", "ORDER hotel bath 1") == "OK"
    _ = open_loom("a")
    expect feed("a", 0) == if is_replaced { "xb" } else { "ab" }
  })
}

test "an upload that runs out of room is read to its end, and the next request is answered" {
  with_server(() => {
    place_order("ab", 1)
    row = "ff".repeat(4_096)
    expect send("office", "UPLOAD hand 1 4096 5\n{row}") == ""
    runtime.simulate_memory_shortage(true)
    expect send("office", "{row}\n{row}\n{row}\n{row}\nDESIGN hand") == "ERR full\nERR missing"
    expect send("office", upload("bath", 1, "ab")) == "OK"
    expect send("office", "CLOSE hotel") == "OK 0 1 1 bath 0 closed"

    reply = write_bytes("office", "UPLOAD hand 1 1 2\nff\nzz\nDESIGN bath\n", 1s)
    expect reply.bytes() == "ERR bad\n" and reply.is_closed()
  })
}

test "when two designers upload the same revision at once, one is told" {
  with_server(() => {
    for connection in ["ab", "cd"] { open_office(connection) }
    replies = send_at_once([("ab", upload("bath", 1, "ab")), ("cd", upload("bath", 1, "cd"))])
    expect replies.sorted() == ["ERR conflict", "OK"]
  })
}

// ## Orders

test "an order needs a design, and can be sent twice but not altered" {
  with_server(() => {
    open_office("office")
    expect send("office", "ORDER hotel bath 3") == "ERR missing"
    expect send("office", "STATUS hotel") == "ERR missing"
    for design in ["bath", "hand"] { expect send("office", upload(design, 1, "ab")) == "OK" }
    for _ in 0..2 { expect send("office", "ORDER hotel bath 3") == "OK" }
    expect send("office", "ORDER hotel bath 4") == "ERR conflict"
    expect send("office", "ORDER hotel hand 3") == "ERR conflict"
    expect send("office", "STATUS hotel") == "OK 0 3 3 bath 0"
  })
}

// ## Looms

test "a loom can't do the office's work" {
  with_server(() => {
    place_order("ab", 1)
    expect open_loom("a") == "OK 0 0 1"
    expect send("a", each("ORDER spa bath 1", "AMEND hotel 2")) == "ERR bad"
  })
}

test "a loom's malformed request closes the connection, and changes nothing" {
  with_server(() => {
    place_order("ab", 1)
    _ = open_loom("a")
    expect feed("a", 0) == "ab"
    requests: List<List<u8>> = [
      "",
      "WOVEN",
      "WOVEN 2 2",
      "WOVEN -1",
      "WOVEN 2x",
      "WOVEN 18446744073709551618",
      "BACK 72088500001",
      "FEED 0 9223372036854775807",
      concat(["WOVEN 2", [0xff]]),
      concat(["WOVEN 2", " ".repeat(600)]),
    ]

    for index, request in requests {
      expect open_loom("a-{index}") == "OK 0 2 1"
      reply = write_bytes("a-{index}", concat([request, "\nWOVEN 2\n"]), 1s)
      expect reply.bytes() == "ERR bad\n" and reply.is_closed()
    }

    expect send("office", "STATUS hotel") == "OK 0 1 0 bath 1\na 0 0 2 1"
  })
}

test "a loom that moves between orders gets each one's design, and keeps its place on both" {
  with_server(() => {
    place_order("abcd", 1)
    for revision in 1..=2 {
      expect send("office", upload("bath-mat", revision, "mat{revision}")) == "OK"
    }

    expect send("office", "ORDER spa bath-mat 2") == "OK"
    _ = open_loom("a-hotel")
    expect feed("a-hotel", 0) == "abcd"
    expect send("a-hotel", "WOVEN 3") == "OK 0 1"

    expect send("a-spa", "LOOM {loom_token("a")} spa") == "OK 0 0 1"
    expect feed("a-spa", 0) == "mat2"
    expect send("a-spa", "WOVEN 4") == "OK 1 2"

    expect open_loom("a-back") == "OK 3 4 1"
    expect feed("a-back", 3) == "d"
    expect send("office", "CUT none a 1") == "ERR missing"
    expect send("office", "STATUS spa") == "OK 1 2 1 bath-mat 1\na 1 4 4 1"
  })
}

test "a loom resumes inside a repeat after a broken thread and a power cut" {
  with_server(() => {
    place_order("h" + "abc".repeat(20) + "h", 1)
    expect open_loom("a") == "OK 0 0 1"
    expect feed("a", 0, 26) == "h" + "abc".repeat(20)
    expect send("a", "WOVEN 32") == "OK 0 1"

    power_loss()
    start([])
    expect open_loom("a-again") == "OK 32 61 1"
    expect feed("a-again", 32) == "bc" + "abc".repeat(9) + "h"
    wait(30m)
    expect send("a-again", "WOVEN 62") == "OK 1 1"
    expect feed("a-again", 62) == "ERR done"
  })
}

test "a revision waits for the next towel, even if the loom backs up into the last one" {
  with_server(() => {
    place_order("abcd", 3)
    _ = open_loom("a")
    expect feed("a", 0, 20) == "ab"
    expect send("office", upload("bath", 2, "xyz")) == "OK"
    expect feed("a", 2) == "cd"
    expect feed("a", 4) == "xyz"
    expect send("a", "WOVEN 5") == "OK 1 3"
    expect send("office", "STATUS hotel") == "OK 1 3 1 bath 1\na 1 5 7 1"

    expect send("a", "BACK 3") == "OK 0 3"
    expect feed("a", 3) == "d"
    expect send("a", "WOVEN 4") == "OK 1 3"
    expect write_bytes("a", "FEED 4 99\n", 1s).bytes().starts_with("OK 21 3 1 0 2\n")
  })
}

test "a loom that asks again for a shorter block may still weave the rows that it holds" {
  with_server(() => {
    place_order("abcd", 1)
    _ = open_loom("a")
    expect feed("a", 0) == "abcd"
    expect feed("a", 0, 19) == "a"
    expect send("a", "WOVEN 4") == "OK 1 1"
  })
}

test "a loom with too little memory doesn't start a towel" {
  with_server(() => {
    place_order("ab", 1)
    _ = open_loom("a")
    expect feed("a", 0, 18) == "ERR memory"
    expect send("office", "STATUS hotel") == "OK 0 1 1 bath 1\na 0 0 0 1"
  })
}

test "a late report on a loom's old connection doesn't count" {
  with_server(() => {
    place_order("abcd", 1)
    _ = open_loom("a-old")
    expect feed("a-old", 0) == "abcd"
    expect open_loom("a-new") == "OK 0 4 1"
    expect send("a-new", "BACK 2") == "OK 0 1"
    expect feed("a-new", 2) == "cd"

    reply = write_bytes("a-old", "WOVEN 4\n", 1s)
    expect reply.bytes() == "ERR replaced\n" and reply.is_closed()
    expect send("office", "STATUS hotel") == "OK 0 1 0 bath 1\na 0 2 4 1"
  })
}

test "a loom's old connection is shut out of every request, even once its order is closed" {
  with_server(() => {
    place_order("abcd", 1)
    for connection in ["a-old", "a-new"] { _ = open_loom(connection) }
    if each(false, true) { expect send("office", "CLOSE hotel").starts_with("OK") }
    reply = write_bytes("a-old", each("FEED 0 99\n", "WOVEN 0\n", "BACK 0\n"), 1s)
    expect reply.bytes() == "ERR replaced\n" and reply.is_closed()
  })
}

test "a sign-in on any order closes the loom's older connection, unless it's refused" {
  with_server(() => {
    place_order("0123456789", 1_000_000)
    _ = open_loom("a")
    expect weave("a", 0, 3) == "OK 3 1000000"
    expect send("a-second", "LOOM {loom_token("a")} nope") == "ERR missing"
    expect send("a", "WOVEN 30") == "OK 3 1000000"

    expect send("office", "ORDER inn bath 5") == "OK"
    expect send("a-third", "LOOM {loom_token("a")} inn") == "OK 0 0 1"
    expect was_replaced("a")
  })
}

type Visit = sign_in | sign_in_elsewhere | be_refused | report | send_half_a_line

test "whatever the looms do, each is left with just its newest connection" (
  visits: [(Bool, Visit); 8],
) {
  with_server(() => {
    place_order("ab", 1)
    expect send("office", "ORDER inn bath 1") == "OK"
    var newest = Map<Text, Text>()
    for loom in ["a", "b"] {
      expect open_loom(loom) == "OK 0 0 1"
      newest[loom] = loom
    }

    for index, (is_a, visit) in visits {
      loom = if is_a { "a" } else { "b" }
      (older, newer) = (newest.get(loom) else panic("it has signed in"), "{loom}-{index}")
      match visit {
        :sign_in | :sign_in_elsewhere => {
          order = if visit is :sign_in { "hotel" } else { "inn" }
          expect send(newer, "LOOM {loom_token(loom)} {order}") == "OK 0 0 1"
          expect was_replaced(older)
          newest[loom] = newer
        }
        :be_refused => expect send(newer, "LOOM {loom_token(loom)} nope") == "ERR missing"
        :report => expect send(older, "WOVEN 0") == "OK 0 1"
        :send_half_a_line => _ = write_bytes(older, " ", 100ms)
      }

      for _, connection in newest {
        reply = write_bytes(connection, "", 100ms)
        expect reply.bytes().is_empty() and not reply.is_closed()
      }
    }
  })
}

test "when a loom signs in twice at once as it reports, just one of its connections is left" {
  with_server(() => {
    place_order("ab", 1)
    _ = open_loom("a")
    greeting = "LOOM {loom_token("a")} hotel"
    requests: List<(Str, Str)> = [("a", "WOVEN 0"), ("a-1", greeting), ("a-2", greeting)]
    replies = send_at_once(requests)

    var left = List<Str>()
    for index, (connection, _) in requests {
      if not (replies[index].ends_with("ERR replaced") or was_replaced(connection)) {
        left.push(connection)
      }
    }

    expect left == ["a-1"] or left == ["a-2"]
    expect send(left[0], "WOVEN 0") == "OK 0 1"
  })
}

test "when two looms ask for the last towel at once, only one gets it" {
  with_server(() => {
    place_order("rows", 1)
    for loom in ["a", "b"] { _ = open_loom(loom) }
    replies = simulate(only: [], () => tasks.map(["a", "b"], loom => feed(loom, 0)))
    expect replies.sorted() == ["ERR done", "rows"]
  })
}

test "when a broken loom's cloth is cut off, another loom weaves the towel that it left" {
  with_server(() => {
    place_order("rows", 2)
    for loom in ["a", "b"] { _ = open_loom(loom) }
    for pick in [0, 4] { expect feed("a", pick) == "rows" }
    expect send("a", "WOVEN 6") == "OK 1 2"
    expect feed("b", 0) == "ERR done"

    for _ in 0..2 { expect send("office", "CUT hotel a 1") == "OK" }
    expect send("a", "WOVEN 8") == "ERR missing"
    expect feed("b", 0) == "rows"
    expect send("b", "WOVEN 4") == "OK 2 2"

    expect open_loom("a-mended") == "OK 0 0 1"
    expect send("a-mended", "WOVEN 8") == "ERR ahead"
    expect send("a-mended", "BACK 0") == "OK 2 2"
  })
}

test "a repeated cut leaves the loom's next cloth alone, even after a restart" {
  with_server(() => {
    weave_into_second_cloth()
    expect send("office", "CUT hotel a 1") == "OK"
    expect send("office", "STATUS hotel") == "OK 2 5 2 bath 1\na 0 9 10 2"
    expect send("a-again", "WOVEN 10") == "OK 3 5"

    kill()
    start([])
    open_office("later")
    expect send("later", "CUT hotel a 1") == "OK"
    expect send("later", "STATUS hotel") == "OK 3 5 2 bath 1\na 1 10 10 2"
  })
}

test "a cloth can't be cut until it has begun" {
  with_server(() => {
    weave_into_second_cloth()
    for request in ["CUT hotel a 3", "CUT hotel a 9223372036854775807", "CUT hotel b 1"] {
      expect send("office", request) == "ERR missing"
    }

    // The third cloth begins when the loom signs in, and not when the second is cut.
    expect send("office", "CUT hotel a 2") == "OK"
    expect send("office", "CUT hotel a 3") == "ERR missing"
    for connection in ["a-third", "a-fourth", "b"] { expect open_loom(connection) == "OK 0 0 1" }
    expect send("office", "STATUS hotel") == "OK 2 5 3 bath 2\na 0 0 0 3\nb 0 0 0 1"
    expect send("office", "CUT hotel a 3") == "OK"
  })
}

test "when two clerks cut the same cloth as its loom signs in, only that cloth is cut" {
  with_server(() => {
    weave_into_second_cloth()
    open_office("clerk")
    requests: List<(Str, Str)> = [
      ("office", "CUT hotel a 2"),
      ("a-new", "LOOM {loom_token("a")} hotel"),
      ("clerk", "CUT hotel a 2"),
    ]
    replies = send_at_once(requests)
    expect replies == ["OK", "OK 0 0 1", "OK"] or replies == ["OK", "OK 9 10 1", "OK"]
    expect send("office", "STATUS hotel")
      == if replies[1] == "OK 0 0 1" { "OK 2 5 3 bath 1\na 0 0 0 3" } else { "OK 2 5 3 bath 0" }
  })
}

test "when a loom reports a towel as its cloth is cut off, the towel counts only if it's told so" {
  with_server(() => {
    place_order("rows", 2)
    _ = open_loom("a")
    expect feed("a", 0) == "rows"
    requests = [("a", "WOVEN 4"), ("office", "CUT hotel a 1")]
    replies = send_at_once(requests)
    expect replies == ["OK 1 2", "OK"] or replies == ["ERR missing", "OK"]
    expect send("office", "STATUS hotel")
      == if replies[0] == "OK 1 2" { "OK 1 2 1 bath 0" } else { "OK 0 2 2 bath 0" }
  })
}

test "closing an order stops its looms, and lets its design be discarded" {
  with_server(() => {
    place_order("rows", 2)
    expect send("office", upload("bath-mat", 1, "mat")) == "OK"
    _ = open_loom("a")
    expect feed("a", 0) == "rows"
    expect send("a", "WOVEN 4") == "OK 1 2"
    expect send("office", "DISCARD bath") == "ERR ordered"
    expect send("office", "CLOSE hotel") == "OK 1 2 1 bath 1 closed\na 1 4 4 1"
    expect feed("a", 4) == "ERR missing"

    expect send("office", "DISCARD bath") == "OK"
    for request in ["DESIGN bath", "DISCARD bath"] {
      expect send("office", request) == "ERR missing"
    }

    expect send("office", "ORDER hotel bath-mat 1") == "ERR conflict"
    expect feed("a", 0) == "ERR missing"
  })
}

test "a closed order's count is kept for good, and its name is never used again" {
  with_server(() => {
    weave_into_second_cloth()
    expect send("a-again", "WOVEN 10") == "OK 3 5"
    final_count = send("office", "CLOSE hotel")
    for request in ["CLOSE hotel", "STATUS hotel"] { expect send("office", request) == final_count }
    expect final_count == "OK 3 5 2 bath 1 closed\na 1 10 10 2"

    kill()
    start([])
    open_office("later")
    for request in ["CLOSE hotel", "STATUS hotel"] { expect send("later", request) == final_count }
    for quantity in [5, 6] {
      expect send("later", "ORDER hotel bath {quantity}") == "ERR conflict"
    }

    for request in ["CLOSE spa", "CUT hotel a 1", "CUT hotel a 2"] {
      expect send("later", request) == "ERR missing"
    }

    expect open_loom("a-later") == "ERR missing"
    expect send("later", "DISCARD bath") == "OK"
    expect send("later", "ORDER hotel bath 5") == "ERR conflict"
    expect send("later", "STATUS hotel") == final_count
  })
}

test "when a loom reports a towel as two clerks close its order, all three agree on the count" {
  with_server(() => {
    place_order("rows", 2)
    open_office("clerk")
    for loom in ["b", "a"] { _ = open_loom(loom) }
    expect feed("a", 0) == "rows"
    requests = [("office", "CLOSE hotel"), ("a", "WOVEN 4"), ("clerk", "CLOSE hotel")]
    replies = send_at_once(requests)
    counted = "OK 1 2 1 bath 2 closed\nb 0 0 0 1\na 1 4 4 1"
    missed = "OK 0 2 1 bath 2 closed\nb 0 0 0 1\na 0 0 4 1"
    expect replies == [counted, "OK 1 2", counted] or replies == [missed, "ERR missing", missed]
  })
}

// ## Seconds

test "a towel that's rejected after its cloth is cut off stops counting, and is made up once" {
  with_server(() => {
    weave_into_second_cloth()
    exchange("office", [
      ("REJECT hotel s1 a 1 1", "OK"),
      ("REJECT hotel s1 a 1 1", "OK"),
      ("STATUS hotel", "OK 1 5 3 bath 1\na 0 9 10 2"),
    ])

    expect send("a-again", "WOVEN 10") == "OK 2 5"
    exchange("office", [
      ("CLOSE hotel", "OK 2 5 3 bath 1 closed\na 1 10 10 2"),
      ("REJECT hotel s1 a 1 1", "ERR missing"),
      ("REJECT hotel s2 a 1 0", "ERR missing"),
    ])
  })
}

test "a slip is for one finished towel of one order, and isn't used up by a refusal" {
  with_server(() => {
    weave_into_second_cloth()
    exchange("office", [
      ("REJECT hotel s1 a 2 0", "ERR missing"),
      ("CUT hotel a 2", "OK"),
      ("REJECT hotel s1 a 2 0", "ERR missing"),
      ("REJECT hotel s1 a 1 2", "ERR missing"),
      ("REJECT hotel s1 a 1 9223372036854775807", "ERR missing"),
      ("REJECT hotel s1 a 3 0", "ERR missing"),
      ("REJECT hotel s1 b 1 0", "ERR missing"),
      ("REJECT spa s1 a 1 0", "ERR missing"),
      ("REJECT hotel s1 a 1 0", "OK"),
      ("REJECT hotel s1 a 1 1", "ERR conflict"),
      ("REJECT hotel s1 b 1 0", "ERR conflict"),
      ("REJECT hotel s2 a 1 0", "ERR conflict"),
      ("REJECT hotel s2 a 1 1", "OK"),
      ("STATUS hotel", "OK 0 5 5 bath 0"),
      ("ORDER hotel-2 bath 1", "OK"),
      ("REJECT hotel-2 s1 a 1 0", "ERR missing"),
    ])
  })
}

test "a second that's backed into is unfinished, and doesn't count once it's woven again" {
  with_server(() => {
    place_order("0123456789", 5)
    for loom in ["a", "b"] { _ = open_loom(loom) }
    expect weave("a", 0, 2) == "OK 2 5"
    for towel in 0..2 {
      expect send("office", "REJECT hotel s{towel} a 1 {towel}") == "OK"
    }

    expect send("a", "BACK 15") == "OK 0 5"
    expect weave("b", 0, 1) == "OK 1 5"
    expect feed("a", 15) == "56789"
    expect feed("a", 20) == "0123456789"
    expect feed("a", 30) == "ERR early"
    exchange("office", [
      ("REJECT hotel s2 a 1 1", "ERR conflict"),
      ("REJECT hotel s2 a 1 2", "ERR missing"),
      ("STATUS hotel", "OK 1 5 3 bath 2\na 0 15 30 1\nb 1 10 10 1"),
    ])

    report = each("WOVEN", "BACK")
    expect send("a", "{report} 30") == "OK 2 5"
    expect send("office", "CLOSE hotel") == "OK 2 5 3 bath 2 closed\na 1 30 30 1\nb 1 10 10 1"
  })
}

test "an order that's closed keeps an unfinished second, and not one that was undone" {
  with_server(() => {
    place_order("0123456789", 2)
    _ = open_loom("a")
    expect weave("a", 0, 2) == "OK 2 2"
    for towel in 0..2 {
      expect send("office", "REJECT hotel s{towel} a 1 {towel}") == "OK"
    }

    expect send("a", "BACK 1") == "OK 0 2"
    exchange("office", [
      ("SECONDS hotel", "OK 2\ns0 a 1 0 second\ns1 a 1 1 gone"),
      ("CLOSE hotel", "OK 0 2 2 bath 1 closed\na 0 1 1 1"),
      ("SECONDS hotel", "OK 2\ns0 a 1 0 second\ns1 a 1 1 gone"),
    ])
  })
}

test "seconds that are undone or cut off unfinished don't go back to the order again" {
  with_server(() => {
    place_order("0123456789", 4)
    _ = open_loom("a")
    expect weave("a", 0, 4) == "OK 4 4"
    for towel in [0, 1, 3] {
      expect send("office", "REJECT hotel s{towel} a 1 {towel}") == "OK"
    }

    expect send("a", "BACK 10") == "OK 0 4"
    expect send("office", "STATUS hotel") == "OK 0 4 4 bath 1\na 0 10 10 1"

    // The towel that's woven in a second's place is an ordinary one, whatever is repeated.
    expect weave("a", 10, 1) == "OK 1 4"
    expect send("office", "REJECT hotel s1 a 1 1") == "OK"
    expect send("office", "STATUS hotel") == "OK 1 4 3 bath 1\na 1 20 20 1"

    expect send("office", "REJECT hotel s4 a 1 1") == "OK"
    expect send("a", "BACK 19") == "OK 0 4"
    exchange("office", [
      ("CUT hotel a 1", "OK"),
      ("REJECT hotel s5 a 1 0", "ERR conflict"),
      ("REJECT hotel s5 a 1 1", "ERR missing"),
      ("STATUS hotel", "OK 0 4 4 bath 0"),
    ])
  })
}

test "a second that's passed while it's unfinished counts once its last row is woven" {
  with_server(() => {
    place_order("0123456789", 2)
    _ = open_loom("a")
    expect weave("a", 0, 1) == "OK 1 2"
    expect send("office", "REJECT hotel s1 a 1 0") == "OK"
    expect send("a", "BACK 5") == "OK 0 2"
    exchange("office", [
      ("PASS hotel s1", "OK"),
      ("REJECT hotel s2 a 1 0", "ERR missing"),
      ("STATUS hotel", "OK 0 2 1 bath 1\na 0 5 5 1"),
    ])

    expect feed("a", 5) == "56789"
    expect send("a", "WOVEN 10") == "OK 1 2"
    expect send("a", "BACK 0") == "OK 0 2"
    exchange("office", [("PASS hotel s1", "OK"), ("STATUS hotel", "OK 0 2 2 bath 1\na 0 0 0 1")])
  })
}

test "a second can't be passed while every towel is started, but can once one is given back" {
  with_server(() => {
    place_order("0123456789", 1)
    _ = open_loom("a")
    expect weave("a", 0, 1) == "OK 1 1"
    for request in ["REJECT hotel s1 a 1 0", "PASS hotel s1", "REJECT hotel s2 a 1 0"] {
      expect send("office", request) == "OK"
    }

    expect feed("a", 10) == "0123456789"
    exchange("office", [
      ("PASS hotel s2", "ERR done"),
      ("PASS hotel s1", "OK"),
      ("PASS hotel s3", "ERR missing"),
      ("PASS spa s2", "ERR missing"),
      ("CUT hotel a 1", "OK"),
      ("PASS hotel s2", "OK"),
      ("STATUS hotel", "OK 1 1 0 bath 0"),
    ])
  })
}

test "an order's seconds are rejected, undone, passed, cut off and listed, through two crashes" {
  with_server(() => {
    open_office("office")
    expect send("office", upload("bath", 1, numbered_rows(0))) == "OK"
    exchange("office", [("ORDER hotel bath 3", "OK"), ("SECONDS hotel", "OK 0")])
    _ = open_loom("a")
    expect weave("a", 0, 3) == "OK 3 3"
    expect feed("a", 30) == "ERR done"
    exchange("office", [
      ("REJECT hotel s1 a 1 1", "OK"),
      ("REJECT hotel s1 a 1 1", "OK"),
      ("STATUS hotel", "OK 2 3 1 bath 1\na 2 30 30 1"),
    ])

    expect send("office", upload("bath", 2, numbered_rows(10))) == "OK"
    expect feed("a", 30, 100, line: "OK 28 10 3 0 2") == numbered_rows(10)
    exchange("office", [("PASS hotel s1", "ERR done"), ("REJECT hotel s2 a 1 3", "ERR missing")])
    expect send("a", "WOVEN 40") == "OK 3 3"
    exchange("office", [
      ("REJECT hotel s1 a 1 0", "ERR conflict"),
      ("REJECT hotel s1 b 1 0", "ERR conflict"),
      ("REJECT hotel s2 a 1 1", "ERR conflict"),
      ("REJECT hotel s2 a 1 4", "ERR missing"),
      ("REJECT hotel s2 a 2 0", "ERR missing"),
      ("REJECT hotel s2 b 1 0", "ERR missing"),
      ("PASS hotel s2", "ERR missing"),
      ("SECONDS spa", "ERR missing"),
      ("SECONDS hotel", "OK 1\ns1 a 1 1 second"),
    ])

    // The loom backs up into the second, and then undoes it.
    expect send("a", "BACK 15") == "OK 1 3"
    expect feed("a", 15, 100, line: "OK 23 5 1 5 1") == numbered_rows(0)[5..]
    exchange("a", [("WOVEN 20", "OK 1 3"), ("BACK 10", "OK 1 3")])
    exchange("office", [
      ("STATUS hotel", "OK 1 3 2 bath 1\na 1 10 10 1"),
      ("PASS hotel s1", "ERR missing"),
    ])

    expect feed("a", 10, 100, line: "OK 28 10 1 0 2") == numbered_rows(10)
    expect send("a", "WOVEN 20") == "OK 2 3"
    exchange("office", [
      ("REJECT hotel s1 a 1 1", "OK"),
      ("STATUS hotel", "OK 2 3 1 bath 1\na 2 20 20 1"),
      ("CUT hotel a 1", "OK"),
      ("REJECT hotel s2 a 1 1", "OK"),
      ("STATUS hotel", "OK 1 3 2 bath 0"),
      ("PASS hotel s2", "OK"),
      ("STATUS hotel", "OK 2 3 1 bath 0"),
      ("REJECT hotel s10 a 1 1", "OK"),
    ])

    restart_and_open_office()
    exchange("office", [
      ("PASS hotel s2", "OK"),
      ("REJECT hotel s2 a 1 1", "OK"),
      ("STATUS hotel", "OK 1 3 2 bath 0"),
    ])

    // Another loom's second is cut off unfinished.
    _ = open_loom("b")
    expect weave("b", 0, 1) == "OK 2 3"
    expect send("office", "REJECT hotel s4 b 1 0") == "OK"
    expect send("b", "BACK 5") == "OK 1 3"
    final_list = "OK 4\ns1 a 1 1 gone\ns10 a 1 1 second\ns2 a 1 1 passed\ns4 b 1 0 gone"
    exchange("office", [
      ("CUT hotel b 1", "OK"),
      ("STATUS hotel", "OK 1 3 2 bath 0"),
      ("CLOSE hotel", "OK 1 3 2 bath 0 closed"),
      ("REJECT hotel s5 a 1 0", "ERR missing"),
      ("REJECT hotel s10 a 1 1", "ERR missing"),
      ("PASS hotel s10", "ERR missing"),
      ("PASS hotel s2", "ERR missing"),
      ("SECONDS hotel", final_list),
    ])

    restart_and_open_office()
    expect send("office", "SECONDS hotel") == final_list
  })
}

test "orders, looms and slips whose names begin alike are kept apart, and listed in byte order" {
  with_server(() => {
    place_order("0123456789", 3)
    expect send("office", "ORDER hotel-2 bath 3") == "OK"
    _ = open_loom("a")
    expect weave("a", 0, 3) == "OK 3 3"
    _ = send("a-2", "LOOM {loom_token("a")} hotel-2")
    expect weave("a-2", 0, 1) == "OK 1 3"
    for towel, slip in ["s0", "s-", "s"] {
      expect send("office", "REJECT hotel {slip} a 1 {towel}") == "OK"
    }

    expect send("office", "REJECT hotel-2 s a 1 0") == "OK"
    expect send("a-2", "BACK 0") == "OK 0 3"
    exchange("office", [
      ("SECONDS hotel", "OK 3\ns a 1 2 second\ns- a 1 1 second\ns0 a 1 0 second"),
      ("SECONDS hotel-2", "OK 1\ns a 1 0 gone"),
    ])
  })
}

test "when the store is full, only a new slip that would be accepted is told so" {
  with_server(() => {
    weave_into_second_cloth()
    expect send("office", "REJECT hotel s1 a 1 0") == "OK"
    runtime.simulate_memory_shortage(true)
    exchange("office", [
      ("ORDER spa bath 1", "ERR full"),
      ("REJECT hotel s2 a 1 1", "ERR full"),
      ("REJECT hotel s1 a 1 0", "OK"),
      ("REJECT hotel s2 a 1 0", "ERR conflict"),
      ("REJECT hotel s2 a 1 2", "ERR missing"),
      ("STATUS hotel", "OK 1 5 3 bath 1\na 0 9 10 2"),
    ])

    for _ in 0..2 { expect send("office", "PASS hotel s1") == "OK" }
    runtime.simulate_memory_shortage(false)
    expect send("office", "REJECT hotel s2 a 1 1") == "OK"
  })
}

test "when two clerks reject a towel as its loom undoes it, it's made up once" {
  with_server(() => {
    place_order("0123456789", 1)
    open_office("clerk")
    _ = open_loom("a")
    expect weave("a", 0, 1) == "OK 1 1"
    replies = send_at_once([
      ("office", "REJECT hotel s1 a 1 0"),
      ("clerk", "REJECT hotel s2 a 1 0"),
      ("a", "BACK 0"),
    ])

    expect replies[2] == "OK 0 1"
    expect send("office", "STATUS hotel") == "OK 0 1 1 bath 1\na 0 0 0 1"
    expect send("office", "SECONDS hotel") == match (replies[0], replies[1]) {
      ("OK", "ERR conflict" | "ERR missing") => "OK 1\ns1 a 1 0 gone"
      ("ERR conflict" | "ERR missing", "OK") => "OK 1\ns2 a 1 0 gone"
      ("ERR missing", "ERR missing") => "OK 0"
      else => panic("the clerks were told {replies}")
    }
  })
}

test "when a second is passed as a loom asks to make it up, only one of them succeeds" {
  with_server(() => {
    place_order("0123456789", 1)
    _ = open_loom("a")
    expect weave("a", 0, 1) == "OK 1 1"
    expect send("office", "REJECT hotel s1 a 1 0") == "OK"
    (passed, rows) = simulate(
      only: [],
      () => tasks.all(() => send("office", "PASS hotel s1"), () => feed("a", 10)),
    )
    expect (passed, rows) == ("OK", "ERR done") or (passed, rows) == ("ERR done", "0123456789")
  })
}

// ## Amending

test "an order's quantity goes up and down as its looms weave, through a crash, until it's closed" {
  with_server(() => {
    open_office("office")
    expect send("office", upload("bath", 1, numbered_rows(0))) == "OK"
    expect send("office", "ORDER hotel bath 2") == "OK"
    _ = open_loom("a")
    expect weave("a", 0, 2) == "OK 2 2"
    expect feed("a", 20, 100) == "ERR done"
    exchange("office", [
      ("AMEND hotel 5", "OK"),
      ("AMEND hotel 5", "OK"),
      ("STATUS hotel", "OK 2 5 3 bath 1\na 2 20 20 1"),
    ])

    expect feed("a", 20, 100, line: "OK 28 10 2 0 1") == numbered_rows(0)
    expect send("a", "WOVEN 30") == "OK 3 5"
    exchange("office", [
      ("AMEND hotel 9", "OK"),
      ("AMEND hotel 4", "OK"),
      ("STATUS hotel", "OK 3 4 1 bath 1\na 3 30 30 1"),
    ])

    _ = open_loom("b")
    expect feed("b", 0, 100, line: "OK 28 10 0 0 1") == numbered_rows(0)
    exchange("b", [("WOVEN 10", "OK 4 4"), ("FEED 10 100", "ERR done")])
    exchange("office", [
      ("ORDER hotel bath 4", "OK"),
      ("ORDER hotel bath 2", "ERR conflict"),
      ("AMEND spa 4", "ERR missing"),
    ])

    for request in ["AMEND hotel 0", "AMEND hotel 1000001", "AMEND hotel"] {
      expect send("office", request) == "ERR bad"
      close("office")
      open_office("office")
    }

    looms = "a 2 30 30 1\nb 1 10 10 1"
    exchange("office", [
      ("REJECT hotel s1 a 1 0", "OK"),
      ("AMEND hotel 1000000", "OK"),
      ("STATUS hotel", "OK 3 1000000 999997 bath 2\n{looms}"),
      ("AMEND hotel 6", "OK"),
    ])

    restart_and_open_office()
    final_count = "OK 4 6 2 bath 2 closed\na 3 30 30 1\nb 1 10 10 1"
    exchange("office", [
      ("STATUS hotel", "OK 3 6 3 bath 2\n{looms}"),
      ("SECONDS hotel", "OK 1\ns1 a 1 0 second"),
      ("PASS hotel s1", "OK"),
      ("CLOSE hotel", final_count),
      ("AMEND hotel 6", "ERR missing"),
      ("AMEND hotel 7", "ERR missing"),
      ("STATUS hotel", final_count),
    ])
  })
}

test "a quantity can't go below the towels that are started, until some are given back" {
  with_server(() => {
    weave_into_second_cloth()
    exchange("office", [
      ("AMEND hotel 2", "ERR done"),
      ("STATUS hotel", "OK 2 5 2 bath 1\na 0 9 10 2"),
      ("AMEND hotel 3", "OK"),
      ("STATUS hotel", "OK 2 3 0 bath 1\na 0 9 10 2"),
    ])

    exchange("a-again", [("FEED 10 100", "ERR done"), ("BACK 0", "OK 2 3")])
    exchange("office", [
      ("AMEND hotel 1", "ERR done"),
      ("AMEND hotel 2", "OK"),
      ("STATUS hotel", "OK 2 2 0 bath 1\na 0 0 0 2"),
    ])
  })
}

test "a lower quantity may take the towel that was to make up a second, which then stays one" {
  with_server(() => {
    place_order("0123456789", 2)
    _ = open_loom("a")
    expect weave("a", 0, 2) == "OK 2 2"
    exchange("office", [
      ("REJECT hotel s1 a 1 1", "OK"),
      ("AMEND hotel 1", "OK"),
      ("PASS hotel s1", "ERR done"),
      ("STATUS hotel", "OK 1 1 0 bath 1\na 1 20 20 1"),
    ])

    exchange("a", [("BACK 10", "OK 1 1"), ("FEED 10 100", "ERR done")])
    expect send("office", "STATUS hotel") == "OK 1 1 0 bath 1\na 1 10 10 1"
  })
}

test "a quantity can be changed when the store is full" {
  with_server(() => {
    weave_into_second_cloth()
    runtime.simulate_memory_shortage(true)
    exchange("office", [
      ("ORDER spa bath 1", "ERR full"),
      ("AMEND hotel 3", "OK"),
      ("AMEND hotel 1000000", "OK"),
      ("STATUS hotel", "OK 2 1000000 999997 bath 1\na 0 9 10 2"),
    ])
  })
}

test "when a quantity is lowered as a loom asks for the last towel, only one of them succeeds" {
  with_server(() => {
    place_order("0123456789", 2)
    _ = open_loom("a")
    expect weave("a", 0, 1) == "OK 1 2"
    (amended, rows) = simulate(
      only: [],
      () => tasks.all(() => send("office", "AMEND hotel 1"), () => feed("a", 10)),
    )
    expect (amended, rows, send("office", "STATUS hotel"))
      == if amended == "OK" {
        ("OK", "ERR done", "OK 1 1 0 bath 1\na 1 10 10 1")
      } else {
        ("ERR done", "0123456789", "OK 1 2 0 bath 1\na 1 10 20 1")
      }
  })
}

test "when two clerks amend an order as it's closed, it ends with a quantity that was confirmed" {
  with_server(() => {
    place_order("rows", 2)
    for clerk in ["bo", "cy"] { open_office(clerk) }
    replies =
      send_at_once([("bo", "AMEND hotel 3"), ("office", "CLOSE hotel"), ("cy", "AMEND hotel 4")])

    quantities: List<Int> = match (replies[0], replies[2]) {
      ("OK", "OK") => [3, 4]
      ("OK", "ERR missing") => [3]
      ("ERR missing", "OK") => [4]
      ("ERR missing", "ERR missing") => [2]
      else => panic("the clerks were told {replies}")
    }

    expect quantities.any(quantity => replies[1] == "OK 0 {quantity} {quantity} bath 0 closed")
    expect send("office", "STATUS hotel") == replies[1]
  })
}

// ## Crashes and disk faults

// Each of these runs many times, with a different crash, power cut or disk fault in `simulate`.

test "whatever fails, a confirmed report is kept, and sending it again counts no second towel" {
  with_server(() => {
    place_order("rows", 2)
    _ = open_loom("a")
    expect feed("a", 0) == "rows"
    reply = simulate(() => send("a", "WOVEN 4"))

    position = open_loom("a-again")
    expect position == "OK 4 4 1" or (position == "OK 0 4 1" and reply != "OK 1 2")
    expect send("a-again", "WOVEN 4") == "OK 1 2"
  })
}

test "whatever fails, a confirmed back-up is kept, and the towel is counted once" {
  with_server(() => {
    place_order("rows", 2)
    _ = open_loom("a")
    expect feed("a", 0) == "rows"
    expect send("a", "WOVEN 4") == "OK 1 2"
    reply = simulate(() => send("a", "BACK 2"))

    position = open_loom("a-again")
    expect position == "OK 2 2 1" or (position == "OK 4 4 1" and reply != "OK 0 2")
    expect send("a-again", "BACK 2") == "OK 0 2"
    expect feed("a-again", 2) == "ws"
    expect send("a-again", "WOVEN 4") == "OK 1 2"
  })
}

test "whatever fails, a towel whose first block arrived keeps its revision" {
  with_server(() => {
    place_order("abcd", 1)
    _ = open_loom("a")
    first_rows = simulate(() => feed("a", 0, 20))

    open_office("office-again")
    expect send("office-again", upload("bath", 2, "wxyz")) == "OK"
    position = open_loom("a-again")
    if position == "OK 0 2 1" {
      expect feed("a-again", 2) == "cd"
    } else {
      expect position == "OK 0 0 1" and first_rows != "ab"
      expect feed("a-again", 0) == "wxyz"
    }
  })
}

test "whatever fails, a confirmed revision is kept, and one that isn't is whole or absent" {
  with_server(() => {
    place_order("abcd", 1)
    reply = simulate(() => send("office", upload("bath", 2, "xyz")))

    _ = open_loom("a")
    rows = feed("a", 0)
    expect rows == "xyz" or (rows == "abcd" and reply != "OK")
    open_office("office-again")
    expect send("office-again", upload("bath", 2, "xyz")) == "OK"
  })
}

test "whatever fails, a confirmed cut is kept, and its finished towel is counted once" {
  with_server(() => {
    place_order("rows", 3)
    _ = open_loom("a")
    for pick in [0, 4] { expect feed("a", pick) == "rows" }
    expect send("a", "WOVEN 6") == "OK 1 3"
    reply = simulate(() => send("office", "CUT hotel a 1"))

    open_office("office-again")
    status = send("office-again", "STATUS hotel")
    expect status == "OK 1 3 2 bath 0" or (status == "OK 1 3 1 bath 1\na 1 6 8 1" and reply != "OK")
    expect send("office-again", "CUT hotel a 1") == "OK"
    expect send("office-again", "STATUS hotel") == "OK 1 3 2 bath 0"
  })
}

test "whatever fails, a confirmed close is kept, and closing again gives the count" {
  with_server(() => {
    weave_into_second_cloth()
    reply = simulate(() => send("office", "CLOSE hotel"))

    open_office("office-again")
    status = send("office-again", "STATUS hotel")
    closed = "OK 2 5 2 bath 1 closed\na 0 9 10 2"
    expect status == closed or (status == "OK 2 5 2 bath 1\na 0 9 10 2" and reply != closed)
    expect send("office-again", "CLOSE hotel") == closed
  })
}

test "whatever fails, a slip and the count are saved together, and a repeat takes effect once" {
  with_server(() => {
    weave_into_second_cloth()
    expect send("office", "REJECT hotel s1 a 1 0") == "OK"
    (request, counts, list) = each(
      ("REJECT hotel s2 a 1 1", "OK 0 5 4", "OK 2\ns1 a 1 0 second\ns2 a 1 1 second"),
      ("PASS hotel s1", "OK 2 5 2", "OK 1\ns1 a 1 0 passed"),
    )
    reply = simulate(() => send("office", request))

    open_office("later")
    done = ["{counts} bath 1\na 0 9 10 2", "{list}"]
    not_done: List<Text> = ["OK 1 5 3 bath 1\na 0 9 10 2", "OK 1\ns1 a 1 0 second"]
    found = [send("later", "STATUS hotel"), send("later", "SECONDS hotel")]
    expect found == done or (found == not_done and reply != "OK")
    exchange("later", [(request, "OK"), ("STATUS hotel", done[0]), ("SECONDS hotel", done[1])])
  })
}

test "whatever fails, a confirmed quantity is kept, and a repeat moves unstarted only once" {
  with_server(() => {
    weave_into_second_cloth()
    (request, counts) = each(("AMEND hotel 9", "OK 2 9 6"), ("AMEND hotel 4", "OK 2 4 1"))
    reply = simulate(() => send("office", request))

    open_office("later")
    status = send("later", "STATUS hotel")
    amended = "{counts} bath 1\na 0 9 10 2"
    expect status == amended or (status == "OK 2 5 2 bath 1\na 0 9 10 2" and reply != "OK")
    exchange("later", [(request, "OK"), ("STATUS hotel", amended)])
  })
}
