// Uploading designs and their revisions.
import runtime
import server/scenarios { close, power_loss, start, write_bytes }
import ../firmware
import ./mill {
  begin_spa, exchange, feed, loom_token, numbered_rows, open_loom, open_office, place_order, send,
  send_at_once, upload, with_server,
}

with scenarios

test "revisions are numbered in order, keep their width, and never change" {
  with_server(() => {
    open_office("office")
    expect send("office", "DESIGN bath") == "ERR missing"
    expect send("office", upload("bath", 2, "ab")) == "ERR gap"
    expect send("office", upload("bath", 1, "ab")) == "OK"
    expect send("office", upload("bath", 2, "abc")) == "OK"
    expect send("office", upload("bath", 1, "ab")) == "OK"
    expect send("office", upload("bath", 1, "ba")) == "ERR conflict"
    expect send("office", upload("bath", 4, "ab")) == "ERR gap"
    expect send("office", "UPLOAD bath 3 2 1\nffff") == "ERR width"
    expect send("office", upload("bath-mat", 1, "a")) == "OK"

    power_loss()
    start([])
    open_office("later")
    expect send("later", "DESIGN bath") == "OK 2 1 3"
  })
}

test "an upload that's cut short saves nothing" {
  with_server(() => {
    for connection in ["dropped", "office"] { open_office(connection) }
    expect send("dropped", "UPLOAD bath 1 1 2\nff") == ""
    close("dropped")
    expect send("office", "DESIGN bath") == "ERR missing"
  })
}

test "a repeat has to match in every row and in its width" {
  with_server(() => {
    open_office("office")
    expect send("office", upload("bath", 1, "abcd")) == "OK"
    for rows in ["xbcd", "abxd", "abcx", "abc", "abcde"] {
      expect send("office", upload("bath", 1, rows)) == "ERR conflict"
    }

    expect send("office", "UPLOAD bath 1 2 2\n6162\n6364") == "ERR conflict"
    expect send("office", upload("bath", 1, "abcd")) == "OK"
  })
}

test "if a design is discarded during a repeat, the repeat is stored or loses to a newer upload" {
  with_server(() => {
    for connection in ["slow", "office"] { open_office(connection) }
    expect send("slow", upload("bath", 1, "ab")) == "OK"
    expect send("slow", "UPLOAD bath 1 1 2\n61") == ""
    expect send("office", "DISCARD bath") == "OK"
    is_replaced = each(false, true)
    if is_replaced { expect send("office", upload("bath", 1, "xb")) == "OK" }
    expect send("slow", "62") == if is_replaced { "ERR conflict" } else { "OK" }

    expect send("office", "ORDER hotel bath 1") == "OK"
    _ = open_loom("a")
    expect feed("a", 0) == if is_replaced { "xb" } else { "ab" }
  })
}

test "an upload that runs out of room is read to its end, and the next request is answered" {
  with_server(() => {
    place_order("ab", 1)
    row = "ff".repeat(4_096)
    expect send("office", "UPLOAD hand 1 4096 5\n{row}") == ""
    runtime.simulate_memory_shortage(true)
    expect send("office", "{row}\n{row}\n{row}\n{row}\nDESIGN hand") == "ERR full\nERR missing"
    expect send("office", upload("bath", 1, "ab")) == "OK"
    expect send("office", "CLOSE hotel") == "OK 0 1 1 bath 0 closed"

    reply = write_bytes("office", "UPLOAD hand 1 1 2\nff\nzz\nDESIGN bath\n", 1s)
    expect reply.bytes() == "ERR bad\n" and reply.is_closed()
  })
}

test "when two designers upload the same revision at once, one is told" {
  with_server(() => {
    for connection in ["ab", "cd"] { open_office(connection) }
    replies = send_at_once([("ab", upload("bath", 1, "ab")), ("cd", upload("bath", 1, "cd"))])
    expect replies.sorted() == ["ERR conflict", "OK"]
  })
}

test "a discarded design's name starts again at revision 1, with any width" {
  with_server(() => {
    begin_spa()
    final_count = "OK 1 5 3 bath 1 closed\na 1 14 20 1"
    exchange("office", [
      ("CLOSE spa", final_count),
      ("DISCARD bath", "OK"),
      (upload("bath", 2, numbered_rows(0)), "ERR gap"),
      ("UPLOAD bath 1 2 1\nabcd", "OK"),
      ("ORDER inn bath 1", "OK"),
    ])

    exchange("a-inn", [("LOOM {loom_token("a")} inn", "OK 0 0 2"), ("FEED 0 19", "ERR memory")])
    (line, block) = write_bytes("a-inn", "FEED 0 20\n", 10s).bytes().cut('\n')
    expect line == "OK 20 1 0 0 1"
    expect firmware.unpack(block else panic("the line has no end")).threads() == [0xab, 0xcd]
    expect send("office", "STATUS spa") == final_count
  })
}
