// Feeding the looms, and counting what they weave.
import tasks
import server/scenarios { power_loss, start, wait, write_bytes }
import ./mill { feed, loom_token, open_loom, place_order, send, upload, with_server }

with scenarios

test "a loom that moves between orders gets each one's design, and keeps its place on both" {
  with_server(() => {
    place_order("abcd", 1)
    for revision in 1..=2 {
      expect send("office", upload("bath-mat", revision, "mat{revision}")) == "OK"
    }

    expect send("office", "ORDER spa bath-mat 2") == "OK"
    _ = open_loom("a-hotel")
    expect feed("a-hotel", 0) == "abcd"
    expect send("a-hotel", "WOVEN 3") == "OK 0 1"

    expect send("a-spa", "LOOM {loom_token("a")} spa") == "OK 0 0 1"
    expect feed("a-spa", 0) == "mat2"
    expect send("a-spa", "WOVEN 4") == "OK 1 2"

    expect open_loom("a-back") == "OK 3 4 1"
    expect feed("a-back", 3) == "d"
    expect send("office", "CUT none a 1") == "ERR missing"
    expect send("office", "STATUS spa") == "OK 1 2 1 bath-mat 1\na 1 4 4 1"
  })
}

test "a loom resumes inside a repeat after a broken thread and a power cut" {
  with_server(() => {
    place_order("h" + "abc".repeat(20) + "h", 1)
    expect open_loom("a") == "OK 0 0 1"
    expect feed("a", 0, 26) == "h" + "abc".repeat(20)
    expect send("a", "WOVEN 32") == "OK 0 1"

    power_loss()
    start([])
    expect open_loom("a-again") == "OK 32 61 1"
    expect feed("a-again", 32) == "bc" + "abc".repeat(9) + "h"
    wait(30m)
    expect send("a-again", "WOVEN 62") == "OK 1 1"
    expect feed("a-again", 62) == "ERR done"
  })
}

test "a revision waits for the next towel, even if the loom backs up into the last one" {
  with_server(() => {
    place_order("abcd", 3)
    _ = open_loom("a")
    expect feed("a", 0, 20) == "ab"
    expect send("office", upload("bath", 2, "xyz")) == "OK"
    expect feed("a", 2) == "cd"
    expect feed("a", 4) == "xyz"
    expect send("a", "WOVEN 5") == "OK 1 3"
    expect send("office", "STATUS hotel") == "OK 1 3 1 bath 1\na 1 5 7 1"

    expect send("a", "BACK 3") == "OK 0 3"
    expect feed("a", 3) == "d"
    expect send("a", "WOVEN 4") == "OK 1 3"
    expect write_bytes("a", "FEED 4 99\n", 1s).bytes().starts_with("OK 21 3 1 0 2\n")
  })
}

test "a loom that asks again for a shorter block may still weave the rows that it holds" {
  with_server(() => {
    place_order("abcd", 1)
    _ = open_loom("a")
    expect feed("a", 0) == "abcd"
    expect feed("a", 0, 19) == "a"
    expect send("a", "WOVEN 4") == "OK 1 1"
  })
}

test "a loom with too little memory doesn't start a towel" {
  with_server(() => {
    place_order("ab", 1)
    _ = open_loom("a")
    expect feed("a", 0, 18) == "ERR memory"
    expect send("office", "STATUS hotel") == "OK 0 1 1 bath 1\na 0 0 0 1"
  })
}

test "when two looms ask for the last towel at once, only one gets it" {
  with_server(() => {
    place_order("rows", 1)
    for loom in ["a", "b"] { _ = open_loom(loom) }
    replies = simulate(only: [], () => tasks.map(["a", "b"], loom => feed(loom, 0)))
    expect replies.sorted() == ["ERR done", "rows"]
  })
}
