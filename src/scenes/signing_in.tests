// Who gets in, and what becomes of a loom's older connections when it signs in again.
import server/scenarios { close, kill, set_disk_fault, start, wait, write_bytes }
import ./mill {
  begin_spa, feed, loom_token, numbered_rows, office_token, open_loom, open_office, place_order,
  send, send_at_once, upload, was_replaced, weave, with_server,
}

with scenarios

test "nothing is done for a client that hasn't signed in" {
  with_server(() => {
    for (greeting, refusal) in [
      ("OFFICE wrong", "denied"),
      ("DESIGN bath", "bad"),
      ("OFFICE {loom_token("a")}", "denied"),
      ("LOOM {office_token} hotel", "denied"),
      ("LOOM {loom_token("a")} hotel", "missing"),
    ] {
      reply = write_bytes(greeting, "{greeting}\n{upload("bath", 1, "a")}\n", 1s)
      expect reply.bytes() == "ERR {refusal}\n"
      expect reply.is_closed()
    }

    open_office("office")
    expect send("office", "DESIGN bath") == "ERR missing"
  })
}

test "a stranger learns nothing of the tokens, or of which orders there are" {
  with_server(() => {
    if each(false, true) { place_order("ab", 1) }
    for token in [office_token, loom_token("a")] {
      for guess in [token[..token.size - 1], "{token}0", token.upper_ascii(), "x".repeat(32)] {
        for greeting in ["OFFICE {guess}", "LOOM {guess} hotel", "LOOM {guess} spa"] {
          reply = write_bytes("stranger", "{greeting}\n", 10s)
          expect reply.bytes() == "ERR denied\n" and reply.is_closed()
          close("stranger")
        }
      }
    }

    // Nor do those guesses lock anyone out.
    open_office("ann")
  })
}

test "a loom can't do the office's work" {
  with_server(() => {
    place_order("ab", 1)
    expect open_loom("a") == "OK 0 0 1"
    expect send("a", each("ORDER spa bath 1", "AMEND hotel 2")) == "ERR bad"
  })
}

test "a loom's old connection is closed before a late report can arrive on it" {
  with_server(() => {
    place_order("abcd", 1)
    _ = open_loom("a-old")
    expect feed("a-old", 0) == "abcd"
    expect open_loom("a-new") == "OK 0 4 1"
    expect send("a-new", "BACK 2") == "OK 0 1"
    expect feed("a-new", 2) == "cd"

    reply = write_bytes("a-old", "WOVEN 4\n", 1s)
    expect reply.bytes() == "ERR replaced\n" and reply.is_closed()
    expect send("office", "STATUS hotel") == "OK 0 1 0 bath 1\na 0 2 4 1"
  })
}

test "a loom's old connection stays closed to every request, even once its order is closed" {
  with_server(() => {
    place_order("abcd", 1)
    for connection in ["a-old", "a-new"] { _ = open_loom(connection) }
    if each(false, true) { expect send("office", "CLOSE hotel").starts_with("OK") }
    reply = write_bytes("a-old", each("FEED 0 99\n", "WOVEN 0\n", "BACK 0\n"), 1s)
    expect reply.bytes() == "ERR replaced\n" and reply.is_closed()
  })
}

// The old connection isn't closed until the new sign-in is on disk. Until then, only the store
// shuts it out.
test "a request on a loom's old connection doesn't count while its new sign-in is being saved" {
  with_server(() => {
    place_order("abcd", 2)
    _ = open_loom("a-old")
    expect feed("a-old", 0) == "abcd"
    set_disk_fault(:slow(2s))
    expect write_bytes("a-new", "LOOM {loom_token("a")} hotel\n", 100ms).bytes().is_empty()

    reply = write_bytes("a-old", each("FEED 4 99\n", "WOVEN 4\n", "BACK 2\n"), 10s)
    expect reply.bytes() == "ERR replaced\n" and reply.is_closed()
    expect write_bytes("a-new", "", 10s).bytes() == "OK 0 4 1\n"
    expect send("office", "STATUS hotel") == "OK 0 2 1 bath 1\na 0 0 4 1"
  })
}

test "a sign-in on any order closes the loom's older connection, unless it's refused" {
  with_server(() => {
    place_order("0123456789", 1_000_000)
    _ = open_loom("a")
    expect weave("a", 0, 3) == "OK 3 1000000"
    expect send("a-second", "LOOM {loom_token("a")} nope") == "ERR missing"
    expect send("a", "WOVEN 30") == "OK 3 1000000"

    expect send("office", "ORDER inn bath 5") == "OK"
    expect send("a-third", "LOOM {loom_token("a")} inn") == "OK 0 0 1"
    expect was_replaced("a")
  })
}

type Visit = sign_in | sign_in_elsewhere | be_refused | report | send_half_a_line

test "whatever the looms do, each is left with just its newest connection" (
  visits: [(Bool, Visit); 8],
) {
  with_server(() => {
    place_order("ab", 1)
    expect send("office", "ORDER inn bath 1") == "OK"
    var newest = Map<Text, Text>()
    for loom in ["a", "b"] {
      expect open_loom(loom) == "OK 0 0 1"
      newest[loom] = loom
    }

    for index, (is_a, visit) in visits {
      loom = if is_a { "a" } else { "b" }
      (older, newer) = (newest.get(loom) else panic("it has signed in"), "{loom}-{index}")
      match visit {
        :sign_in | :sign_in_elsewhere => {
          order = if visit is :sign_in { "hotel" } else { "inn" }
          expect send(newer, "LOOM {loom_token(loom)} {order}") == "OK 0 0 1"
          expect was_replaced(older)
          newest[loom] = newer
        }
        :be_refused => expect send(newer, "LOOM {loom_token(loom)} nope") == "ERR missing"
        :report => expect send(older, "WOVEN 0") == "OK 0 1"
        :send_half_a_line => _ = write_bytes(older, " ", 100ms)
      }

      for _, connection in newest {
        reply = write_bytes(connection, "", 100ms)
        expect reply.bytes().is_empty() and not reply.is_closed()
      }
    }
  })
}

test "when a loom signs in twice at once as it reports, just one of its connections is left" {
  with_server(() => {
    place_order("ab", 1)
    _ = open_loom("a")
    greeting = "LOOM {loom_token("a")} hotel"
    requests: List<(Str, Str)> = [("a", "WOVEN 0"), ("a-1", greeting), ("a-2", greeting)]
    replies = send_at_once(requests)

    var left = List<Str>()
    for index, (connection, _) in requests {
      if not (replies[index].ends_with("ERR replaced") or was_replaced(connection)) {
        left.push(connection)
      }
    }

    expect left == ["a-1"] or left == ["a-2"]
    expect send(left[0], "WOVEN 0") == "OK 0 1"
  })
}

test "the office is disconnected after a minute of silence, but a loom isn't" {
  with_server(() => {
    begin_spa()
    wait(55s)
    early = write_bytes("office", "", 100ms)
    expect early.bytes().is_empty() and not early.is_closed()
    wait(10s)
    late = write_bytes("office", "", 100ms)
    expect late.bytes().is_empty() and late.is_closed()

    open_office("later")
    expect send("later", "STATUS spa") == "OK 1 5 3 bath 1\na 1 14 20 1"
    expect send("a", "WOVEN 20") == "OK 2 5"
  })
}

test "a loom that's given a new token keeps its place, and the old token stops working" {
  with_server(() => {
    begin_spa()
    kill()
    start(["LOOM_TOKENS=a:{loom_token("renewed")}"])
    expect send("a-old", "LOOM {loom_token("a")} spa") == "ERR denied"
    expect send("a-new", "LOOM {loom_token("renewed")} spa") == "OK 14 20 1"
    expect feed("a-new", 14, 100, line: "OK 24 6 1 4 1") == numbered_rows(0)[4..]
  })
}
