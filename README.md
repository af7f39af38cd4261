# Towel loom pattern feed

A towel mill's looms need one row of thread positions for every pass across the cloth, and a whole design won't fit in their memory. This TCP server holds the designs and feeds them to the looms a block at a time. It folds repeated rows into loops, so a bath towel of 1.3 MB reaches a loom with 16 KB of memory as 50 KB of blocks. It resumes at the right row after a thread breaks, and counts finished towels against the order.

It has two kinds of client. The mill's office uploads designs, places orders and rejects faulty towels. The looms ask for blocks and report how far they've woven. The protocol is the server's own, so a loom needs firmware for it, or an adapter.

## Weaving a first towel
Build the server, and start it with a token for the office and one for a loom.

    stet build
    export OFFICE_TOKENS=ann:change-this-office-token LOOM_TOKENS=loom-1:change-this-loom-token
    tmp/main --listen 127.0.0.1:7400 --data data

Once it prints `listening on 127.0.0.1:7400`, open another bash shell and act as the office. This signs in, uploads a design of 102 rows that are one byte wide, and orders two towels. Paste the rest of the example within a minute, since a silent office is disconnected.

    exec 3<>/dev/tcp/127.0.0.1/7400
    printf '%s\n' 'OFFICE change-this-office-token' 'UPLOAD bath 1 1 102' \
      $(yes aa 55 | head -n 50) ff 00 'ORDER hotel bath 2' >&3
    head -n 3 <&3

It prints a reply to each of the three requests.

    OK
    OK
    OK

In the same shell, act as a loom with 24 bytes free. Its thread breaks after five rows, so it backs up to there and weaves the rest of the towel. Then the office asks how the order stands.

    exec 4<>/dev/tcp/127.0.0.1/7400
    ask() { echo "$1" >&4; read -r reply <&4; echo "$1 -> $reply"; }
    feed() { ask "FEED $1 24"; set -- $reply; head -c "$2" <&4 | od -An -tx1 -w24; }
    ask 'LOOM change-this-loom-token hotel'
    feed 0; ask 'BACK 5'; feed 5; feed 99; ask 'WOVEN 102'
    echo 'STATUS hotel' >&3; head -n 2 <&3

That prints each of the loom's requests with its reply and any block, and then the order's status.

    LOOM change-this-loom-token hotel -> OK 0 0 1
    FEED 0 24 -> OK 20 100 0 0 1
     00 00 00 00 00 00 00 00 00 01 00 32 00 02 aa 55 dd 40 8e 71
    BACK 5 -> OK 0 2
    FEED 5 24 -> OK 20 94 0 5 1
     00 00 00 00 00 00 00 05 00 01 00 2f 00 02 55 aa b1 81 8a f2
    FEED 99 24 -> OK 21 3 0 99 1
     00 00 00 00 00 00 00 63 00 01 00 01 00 03 55 ff 00 1f 2f 23 32
    WOVEN 102 -> OK 1 2
    OK 1 2 1 bath 1
    loom-1 1 102 102 1

The first block is 50 repeats of `aa 55`. The second resumes inside that repeat, with 47 of `55 aa`, and the third has the last three rows. `OK 1 2` says that one towel of the two is now counted.

## Running the server
`--listen` gives the address, and `--data` gives the folder for the saved data, which is `data` by default. Nothing is encrypted, so keep the server on the mill's own network.

`OFFICE_TOKENS` and `LOOM_TOKENS` are each a list of `name:token` pairs, with commas between them. A loom is known by its token's name. A token is sent as one word of a line, so if one has white space in it or is 400 bytes or longer, the server says whose it is and won't start.

| Exit code | What it means |
|-|-|
| 0 | The server was stopped by SIGTERM or Ctrl-C, and shut down cleanly. |
| 1 | It failed for a reason that isn't below, such as its port being in use. |
| 2 | A flag or a token is wrong, or this build can't keep the data, as when a later build wrote it. |
| 3 | Another server is using the data folder, or the folder is older than its last backup. |
| 4 | The data is damaged. Keep the folder as it is, and restore a copy. |
| 101 | It hit a bug outside any request. |
| 102 | It ran out of memory. |
| 143 | It was stopped during a write. |

## The protocol
A request is a line of words, and its reply is `OK …` or `ERR word`. These terms are used below.

- A *pick* is one pass across the cloth, which weaves one row. A loom counts its picks on an order from 0, and the count runs on from one towel to the next. It counts down as it undoes weaving.
- A *cloth* is what a loom has woven of an order since its last cut. A loom's cloths on an order are numbered from 1, and the next begins when it signs in after a cut.
- A towel is *finished* once its last row is woven, unless its loom then backs up into it.
- A *second* is a towel that the inspector has rejected, with a *slip*. It's *gone* once it's undone to its first row or cut off unfinished, and then isn't made up again.
- The *counted* towels are the finished ones that aren't seconds.

### The office

| Request | Reply | What it does |
|-|-|-|
| `OFFICE token` | `OK` | It signs in. |
| `UPLOAD design revision width rows` | `OK` | It stores a revision of a design. |
| `DESIGN design` | `OK revision width rows` | It describes the latest revision. |
| `DISCARD design` | `OK` | It removes a design that no open order is for. |
| `ORDER order design quantity` | `OK` | It places an order. |
| `AMEND order quantity` | `OK` | It changes an open order's quantity. |
| `STATUS order` | `OK counted quantity unstarted design n` | It shows how an order stands. |
| `CUT order loom cloth` | `OK` | It says that a cloth was cut off its loom. |
| `CLOSE order` | `OK counted quantity unstarted design n closed` | It ends an order, complete or not. |
| `REJECT order slip loom cloth towel` | `OK` | It makes a finished towel a second. |
| `PASS order slip` | `OK` | It makes that second an ordinary towel again. |
| `SECONDS order` | `OK n` | It lists an order's slips. |

**`UPLOAD`** is followed by the rows of one towel, each on its own line as `width` bytes in hex. Revisions count from 1. They all have the same width, but the number of rows may change. An upload gets `ERR full` if it wouldn't fit in the server's memory, and `ERR busy` if it would fit alone, but not beside the other uploads in progress. Either comes after the last row, and the connection stays open. An upload that's alone gets its reply within ten seconds of that row.

**`ORDER`** gets `ERR full` if there's no room. A repeat needs none, and is compared with the order's quantity as it is now. Each new towel is of the design's latest revision.

**`AMEND`** moves `unstarted` by the difference, and gets `ERR done` if that would take it below 0. To go lower, the office can first `CUT` the unfinished towels. The looms carry on without signing in again.

**`STATUS`** and **`CLOSE`** are followed by n lines of `loom counted woven fed cloth`. Only `CLOSE` makes the count final. Every later `CLOSE` or `STATUS` gets the same reply, and any `ORDER` with that name gets `ERR conflict`.

**`CUT`** means that the cloth's finished towels can't be undone now. Its unfinished ones go back to the order, and the loom starts again from pick 0. A cloth that's already cut gets `OK` too, and nothing changes. One that hasn't begun gets `ERR missing`.

**`REJECT`** works whether the towel's cloth is on the loom or cut off, and adds one to `unstarted` to make it up. `towel` counts from 0, as in `FEED`'s reply. The same slip for the same towel gets `OK` again, and nothing changes. A used slip for another towel gets `ERR conflict`, and so does a new slip for a second. Otherwise, a towel that isn't finished gets `ERR missing`.

**`PASS`** takes one from `unstarted`, or gets `ERR done` if that's 0. A slip that's already passed gets `OK`, and one that's unknown or gone gets `ERR missing`.

**`SECONDS`** is followed by n lines of `slip loom cloth towel state`, in byte order of slip, even for a closed order. The state is `second`, `passed` or `gone`.

### A loom

| Request | Reply | What it does |
|-|-|-|
| `LOOM token order` | `OK woven fed width` | It signs in to an order. |
| `FEED pick free` | `OK size rows towel row revision` | It asks for a block. |
| `WOVEN picks` | `OK counted quantity` | It reports how many picks are woven. |
| `BACK picks` | `OK counted quantity` | It says that the loom has backed up. |

**`LOOM`** tells the loom where it was. `woven` is its last report, and it has been sent the picks before `fed`. It must drop any later ones that it holds. Its older connections, on any order, are closed at once, and one that's waiting for a request is first sent `ERR replaced`. A refused sign-in closes none.

**`FEED`** is answered with `size` bytes of a block that begins at `pick`, which can be anywhere from `woven` to `fed`. `free` is the loom's free memory in bytes, and `towel` and `row` count from 0. If a block's checksum is wrong, ask for it again. `ERR done` isn't final, since a back-up, a `CUT`, a `REJECT` or an `AMEND` may give the order another towel to start. A loom finds out only by asking again.

**`WOVEN`** and **`BACK`** get the whole order's count. After `BACK`, only that many picks are woven, and the loom has dropped its blocks.

A block is these big-endian fields, so the smallest takes 18 bytes and one row. It never runs past the end of a towel. The `Loom` class in test/helpers/clients.py is a small example of a client that reads one.

| Bytes | Field |
|-|-|
| 8 | The first pick |
| 2 | The width of a row, in bytes |
| 2, 2, rows × width | One or more loops: the number of repeats, the number of rows, and the rows |
| 4 | The CRC-32 of all the bytes before it, as zlib works it out |

### Errors
A refused request changes nothing. But after `ERR down` or no reply, it may have taken effect, so connect again and repeat it. The server closes the connection after `bad`, `replaced`, `down` and a failed sign-in.

| `ERR` | What it means |
|-|-|
| `bad` | The line is malformed, a number in it is out of range, or this client can't make that request. |
| `denied` | The token is wrong. |
| `busy` | Other uploads have the room, or there are too many connections or wrong tokens. Try later. |
| `full` | There's no room for another design, order or slip. |
| `missing` | There's no such design, open order, cloth, slip or finished towel. |
| `conflict` | That name or number is taken by something different, or the towel is already a second. |
| `gap` | The revision before this one hasn't been uploaded. |
| `width` | The revision's width differs from that of the design's earlier ones. |
| `ordered` | The design can't be discarded, because an open order is for it. |
| `memory` | The loom's free memory can't hold a block of one row. |
| `ahead` | The pick is past the rows that the loom has been sent. |
| `behind` | The pick is before the loom's last report, and it hasn't backed up. |
| `early` | The loom already has two unfinished towels, the one it's weaving and the next. |
| `done` | The order has too few towels that haven't been started. |
| `replaced` | The loom has signed in again on another connection. |
| `down` | The server couldn't save the change, as when its disk fails or its memory runs out. |

### Limits
Names are 1 to 64 of `a-z`, `0-9` and `-`. A revision can have 65,535 rows, of up to 4,096 bytes each and 32 MiB in all. A design can have 10,000 revisions, and a block can be 1 MiB. An order can have a million towels and 100,000 slips, and a slip past that gets `ERR full`.

A loom is disconnected after an hour of silence, and the office after a minute. Neither loses anything. The server takes one connection for each 256 KiB of its memory. Any more get `ERR busy`, and are closed.

## Memory and the data folder
Everything is held in memory, which `STET_MEMORY=64M` limits, and which is otherwise the machine's. Give it 64 MB or more. The data folder holds a log of every change, which the server compacts as it grows, and that takes memory for over three more copies of the largest revision.

| Memory | 64 MB | 96 MB | 128 MB | 192 MB | 224 MB or more |
|-|-|-|-|-|-|
| About the largest design that a fresh server takes | 8 MiB | 13 MiB | 18 MiB | 28 MiB | 32 MiB |

A design, an order or a slip gets `ERR full` before it takes the room for compacting, and a design or an order also leaves room for 1,000 more slips. `DISCARD` makes room again. The largest design leaves little else: beside one of 8 MiB, 64 MB holds about 3 MB of other designs, or 3,000 orders, or 4,000 slips with the longest names. Without it, that's 35 MB of designs or 45,000 orders.

**A small, full server has two limits.**
- A sign-in or a `CUT` never gets `ERR full`. Each new cloth takes about 400 bytes for good, and a little more for each revision that it weaves, but only an order's first cloth has room kept for it. So on a store that's already full, some thousands more cloths can take the room for compacting.
- A block can be 1 MiB on any server. Compacting is put off while blocks on their way to looms have the memory, and is tried again later. On a full 64 MB store, 250 looms that take 64 KiB at a time don't hold it up, but 32 that take 1 MiB without a pause do. So do 200 office connections that have each uploaded a design, until they close.

**A store can already be too full to compact,** if an earlier build filled it or it has been given less memory. There are two signs to go by: the server logs `ran out of memory or time while compacting` again and again, and the folder never shrinks. The folder's size alone tells you nothing, since a healthy one has reached 113 MB with 11 MB of designs. Such a store still opens and feeds its looms, but new designs and orders get `ERR full`. If orders filled it to the brim, busy looms may get `ERR down` too. It needs more memory or fewer designs, and discarding the largest helps most.

**Stop the server before you copy its folder, and let the copy finish.** A log that was cut short opens with what it holds, so an unfinished copy loses confirmed towels without any error.

**Data from an earlier build opens as it is,** but that build may not start on it afterwards, so copy the folder first if you may go back. If it's from before there was `AMEND`, then until its log has been compacted, starting takes memory for about two more copies of the largest revision.

## What's proved
The proofs begin at a request that has been parsed, and end at the block and the numbers that go into its reply. They don't rule out a panic, which would fail that request and save nothing. They say nothing of time, memory or the disk, so a request that's called accepted here can still get `ERR full` or `ERR down`. They assume that Stet's store does what its authors say.

A sentence with a † is proved for a store that began empty, and isn't checked of data that's already on disk. What's said of counting seconds also relies on the store counting a cloth's seconds correctly, which is only tested.

**Blocks and towels**
- A new revision that's accepted is stored with the rows that were read from its upload.
- A block expands to exactly the stored rows that its picks stand for, even if it begins inside a repeat. It fits the free memory that it's built for, and moves `fed` to its end unless `fed` was further.
- A cloth is whole towels, one after another, each of one revision. A new towel begins at the first row of the latest.

**Counts**
- An order's count is its towels cut off and those whose last rows are in a loom's cloth, less the seconds among them.† It never exceeds the quantity.
- A report finishes just the towels whose last rows it passes, and a back-up takes off just those whose last rows it undoes, so a towel that's woven again is finished once. A back-up to a pick past the last report is also a report of that pick.
- Signing in, starting a towel and cutting off a cloth don't change the number of finished towels.
- The towels that are cut off, on a loom or unstarted add up to the quantity and one more for each second, so each second is made up once.†

**When a request is accepted.** A loom is *working* if it's on its latest sign-in and its cloth is still on the order.
- `FEED` is accepted only from a working loom, at a pick from `woven` to `fed`. For a new towel, the order must have one left, and the loom at most one unfinished. It's then refused only if a single row won't fit.
- A working loom's `WOVEN` is accepted exactly when it's from `woven` to `fed`, and its `BACK` exactly when it's no further than `fed`.
- An `ORDER` with a new name is accepted exactly when its design is stored and the server has found room.
- `AMEND` is accepted exactly when the order is open, and the quantity covers the towels that are cut off or on a loom, less the seconds.
- A new slip is accepted exactly when its order is open and has fewer than 100,000, its towel is finished and isn't a second, and the server has found room.
- A second is passed exactly when its order is open and has a towel to start.
- `CLOSE` is accepted for any order that's open or closed.
- While an order is open, a true repeat of its `ORDER`, or of a `CUT`, a `REJECT` or a `PASS`, is accepted whether or not there's room.

**What a request changes**
- `FEED`, `WOVEN` and `BACK` leave the other looms' cloths, the towels cut off, the other orders and the designs alone. A loom that signs in finds its cloth as it left it, and `CUT` takes only the cloth that it names.
- A new slip makes its towel a second and adds one to `unstarted`, and passing it takes one away. Neither changes a cloth or another order's numbers. `FEED` and `CLOSE` change no slip's state.†
- `AMEND` sets the quantity, moves `unstarted` by the difference, and changes nothing else. No other request changes an open order's quantity.
- `CLOSE` returns what it saves, and leaves the other orders alone. Of those numbers, only `counted` is proved to be the order's.
- A new revision or order records that there's room for the next 1,000 slips.
- A refused `FEED`, `WOVEN`, `BACK`, `AMEND`, `REJECT` or `PASS` changes nothing. Nor does a repeated `CUT`, `CLOSE` or `PASS`, a `REJECT` with a used slip, or an `AMEND` to the same quantity.

**Rules that every change keeps,** including any that's added later. The server also checks these as it runs, and wouldn't save a change that broke one.
- A revision never changes, and is kept while it's on order.
- An open order keeps its design, and its towels cut off, seconds included, never go down. A new quantity leaves its cloths, its towels cut off and its number of seconds alone.
- An order ends only by being closed, which saves its count. That record never changes or goes away, and no new order takes its name.
- A slip is kept for good, with its towel, and is only entered or passed while its order is open.
- An order gains a second only with a new slip.

Every change is proved to keep these as well, but the server doesn't check them as it runs.
- Every open order's design is stored, and every towel on a loom has as many rows as its stored revision.†
- A row that a loom was sent never changes, until it's undone or cut off, or the order is closed.
- A slip that's passed or gone stays so, and a closed order's slips keep their states.†
- A loom's cloth number on an open order goes up by one when its cloth is cut off, and at no other time.

## What's only tested
- **Requests and replies.** Tests cover reading requests and uploads, passing each to the right function, writing replies, the checksum and each refusal's word. They also cover the looms' lines in `STATUS` and `CLOSE`, and which slips `SECONDS` lists, in what order.
- **Signing in.** They show that tokens are checked, at startup and at sign-in, and that a stranger learns nothing from a refusal, though its timing isn't tested. They show that a sign-in closes the loom's older connections and no others, whatever they were doing.
- **Designs.** They show when `UPLOAD` and `DISCARD` are accepted, that a repeated upload has the same rows, and that revisions are numbered in order and have one width. They cover finding the repeats, where a mistake couldn't change the rows that are woven. Folding is greedy, and loops don't nest.
- **Orders.** They show that `ORDER` acts on the order that it names and sets the quantity that was asked for, and that `CLOSE` saves the order's quantity. They show when a first `CUT` is accepted, and that a towel that's undone to its first row goes back to the order.
- **Seconds.** A plain model checks which seconds a back-up or a cut makes gone, and which towels a cut records as finished for later slips.
- **Failures.** Tests show that what's confirmed survives crashes, power cuts, disk faults and requests that arrive at the same time, and that data from before there were slips still opens.
- **Speed.** They show that requests stay quick with 10,000 orders and revisions, and that 100,000 slips don't slow a loom.
- **Finding room.** They show that designs, orders and slips leave room for compacting with 250 looms weaving, and that the 1,000 slips get their room. A full store refuses new slips, but still takes repeats, `PASS` and `AMEND`, feeds the looms, discards designs and compacts its log.
- **Crowds of uploads.** They show that looms keep their connections, which upload is told `full` or `busy`, that a lone one is told promptly, and that an abandoned one gives its room back.

The memory that all this takes was found by measuring, on 64 MB and more. So a new version of Stet may need new figures in src/budget.stet, src/room.stet, src/memory.stet and src/pattern.stet.

## Running the checks
`stet prove --thorough` proves the claims, and `stet test --thorough --scripts` runs the tests. Keep `--thorough` whenever you run the scripts. Without it they get a development build, on which full_of_random_mixes.py runs out of memory to compact.

The tests in src/scenes/ run the whole server on a simulated network, disk and clock. The scripts in test/ run the built server, and share the code in test/helpers/.

| Script | What it gives the server |
|-|-|
| mill.py | The largest designs, 40 looms at once, and a store that's full of large designs |
| limits.py | A second server on its folder, one connection too many, and the largest block |
| uploads.py | Up to 500 uploads at once, on little memory |
| verdicts.py | Lone uploads that only just fit, or don't |
| seconds.py | 100,000 slips, and data from before there were any |
| full_of_slips.py | Slips, until there's no room for more |
| full_of_designs_or_orders.py | Designs or orders, until there's no room for more |
| full_of_random_mixes.py | Random mixes of all three, and then 250 looms |
| sign_ins.py | A loom that keeps reconnecting |
| tokens.py | Odd and bad tokens |

slow/one_cloth.py puts all 100,000 slips on one cloth. It takes minutes, so run it by hand, as its first lines say.
