# Towel loom pattern feed

A TCP server that feeds long weaving patterns to looms with tiny memories. It folds repeated rows into loops, sends them in checked blocks, resumes at the right row after a thread breaks, and counts finished towels against the order. A bath towel of 1.3 MB reaches a loom with 16 KB of memory as 50 KB of blocks.

## Running it
    stet build
    export OFFICE_TOKENS=ann:change-this-office-token LOOM_TOKENS=loom-1:change-this-loom-token
    tmp/main --listen 127.0.0.1:7400 --data data

Each variable is a list of `name:token` pairs, with commas between them. A loom is known by its token's name. A token is sent as one word of a line, so if one has white space in it or is 400 bytes or longer, the server says whose it is and exits with code 2. Nothing is encrypted, so keep the server on the mill's own network. It has a protocol of its own, so a loom needs firmware for it, or an adapter.

Data from an earlier build opens as it is, but that build won't start on it afterwards, so copy the folder first if you may go back. If it's from before there was `AMEND`, then until its log has been compacted, starting takes memory for about two more copies of the largest revision.

In another bash shell, upload a design of 102 rows and order two towels. Then act as a loom with 24 bytes free, whose thread breaks after five picks. Its first block is 50 repeats of `aa 55`, and its second is 47 of `55 aa`.

    exec 3<>/dev/tcp/127.0.0.1/7400 4<>/dev/tcp/127.0.0.1/7400
    printf '%s\n' 'OFFICE change-this-office-token' 'UPLOAD bath 1 1 102' \
      $(yes aa 55 | head -n 50) ff 00 'ORDER hotel bath 2' >&3
    head -n 3 <&3
    printf '%s\n' 'LOOM change-this-loom-token hotel' 'FEED 0 24' 'BACK 5' 'FEED 5 24' >&4
    timeout 1 cat <&4 | od -An -tx1z

## Memory and the data folder
Everything is held in memory, which `STET_MEMORY=64M` limits, and which is otherwise the machine's. Give it 64 MB or more. The data folder holds a log of every change, which the server compacts as it grows, and that takes memory for over three more copies of the largest revision.

| Memory | 64 MB | 96 MB | 128 MB | 192 MB | 224 MB or more |
|-|-|-|-|-|-|
| About the largest design that a fresh server takes | 8 MiB | 13 MiB | 18 MiB | 28 MiB | 32 MiB |

A design, an order or a slip gets `ERR full` before it takes the room for compacting, and a design or an order also leaves room for 1,000 more slips. The largest design leaves little else: beside one of 8 MiB, 64 MB holds about 3 MB of other designs, or 3,000 orders, or 4,000 slips with the longest names. Without it, that's 35 MB of designs or 45,000 orders.

**A small, full server has two limits.**
- A sign-in or a `CUT` never gets `ERR full`. Each new cloth takes about 400 bytes for good, and a little more for each revision that it weaves, but only an order's first cloth has room kept for it. So on a store that's already full, some thousands more cloths can take the room for compacting.
- A block can be 1 MiB on any server. Compacting is put off while blocks on their way to looms have the memory, and is tried again later. On a full 64 MB store, 250 looms that take 64 KiB at a time don't hold it up, but 32 that take 1 MiB without a pause do. So do 200 office connections that have each uploaded a design, until they close.

**A store can already be too full to compact,** if an earlier build filled it or it has been given less memory. It still opens and feeds its looms, but its folder keeps growing, where it would usually shrink again at three or four times the size of the data. The server logs `ran out of memory or time while compacting` again and again, and new designs and orders get `ERR full`. If orders filled it to the brim, busy looms may get `ERR down` too. It needs more memory or fewer designs. Discarding the largest helps most.

**Stop the server before you copy its folder, and let the copy finish.** A log that was cut short opens with what it holds, so an unfinished copy loses confirmed towels without any error.

## The protocol
A request is a line of words. The reply is `OK …`, or `ERR word` (src/refusal.stet explains each word but `down`). A refused request changes nothing. After `ERR down` or no reply it may have taken effect, so connect again and repeat it. The server closes the connection after `bad`, `replaced`, `down` and a failed sign-in.

A loom is disconnected after an hour of silence, and the office after a minute. Neither loses anything. The server takes one connection for each 256 KiB of its memory. Any more get `ERR busy`, and are closed.

| The office sends | Reply | |
|-|-|-|
| `OFFICE token` | `OK` | Signs in. |
| `UPLOAD design revision width rows` | `OK` | Each row follows on its own line, as `width` bytes in hex. The rows are one towel, and revisions count from 1. It gets `ERR full` if it wouldn't fit in the server's memory, and `ERR busy` if it would fit alone, but not beside the other uploads in progress. Either comes after the last row, and the connection stays open. An upload that's alone gets its reply within ten seconds of that row. |
| `DESIGN design` | `OK revision width rows` | Describes the latest revision. |
| `ORDER order design quantity` | `OK` | Places an order, or gets `ERR full` if there's no room. A repeat needs none, and is compared with the order's quantity as it is now. |
| `AMEND order quantity` | `OK` | Makes that an open order's quantity, and moves `unstarted` by the difference. It gets `ERR done` if that would take `unstarted` below 0. The looms carry on without signing in again. |
| `STATUS order` | `OK counted quantity unstarted design n` | Then come n lines of `loom counted woven fed cloth`. |
| `CUT order loom cloth` | `OK` | Says that this cloth was cut off the loom. Its finished towels can't be undone now, its unfinished ones go back to the order, and the loom starts again from pick 0. A cloth that's already cut gets `OK` too, and nothing changes. One that hasn't begun gets `ERR missing`. |
| `REJECT order slip loom cloth towel` | `OK` | Makes a finished towel a *second*, whether its cloth is on the loom or cut off, and adds one to `unstarted` to make it up. `slip` names the inspector's slip, and `towel` counts from 0 as in `FEED`'s reply. The same slip for the same towel gets `OK` again, and nothing changes. A used slip for another towel gets `ERR conflict`, and so does a new slip for a second. Otherwise, a towel that isn't finished gets `ERR missing`. |
| `PASS order slip` | `OK` | Makes that second an ordinary towel again, and takes one from `unstarted`, or gets `ERR done` if that's 0. A slip that's already passed gets `OK`, and one that's unknown or gone gets `ERR missing`. |
| `SECONDS order` | `OK n` | Then come n lines of `slip loom cloth towel state`, in byte order of slip, even for a closed order. The state is `second`, `passed` or `gone`. |
| `CLOSE order` | `OK counted quantity unstarted design n closed` | Ends an order, complete or not. The n lines follow as for `STATUS`. Every later `CLOSE` or `STATUS` gets the same reply, and any `ORDER` with its name gets `ERR conflict`. |
| `DISCARD design` | `OK` | Removes a design that no open order is for. |

A loom's cloths on an order are numbered from 1. The next begins when the loom signs in after a cut.

Every `counted` leaves out the seconds. A second is *gone* once it's undone to its first row or cut off unfinished, and isn't made up again.

A *pick* is one pass across the cloth. A loom counts its picks on an order from 0, and the count runs on from one towel to the next. It counts down as it undoes weaving.

| A loom sends | Reply | |
|-|-|-|
| `LOOM token order` | `OK woven fed width` | Signs in. `woven` is its last report, and it has been sent the picks before `fed`. It must drop any later ones that it holds. Its older connections, on any order, are closed at once, and one that's waiting for a request is first sent `ERR replaced`. A refused sign-in closes none. |
| `FEED pick free` | `OK size rows towel row revision` | Then come `size` bytes of a block that begins at `pick`, which can be anywhere from `woven` to `fed`. `free` is its free memory in bytes. `towel` and `row` count from 0. |
| `WOVEN picks` | `OK counted quantity` | Reports its progress, and gets the order's. |
| `BACK picks` | `OK counted quantity` | Says that it has backed up until only this many picks are woven, and has dropped its blocks. |

A loom can have two unfinished towels: the one it's weaving and the next. For a third, `FEED` gets `ERR early`. It gets `ERR done` when the order has no towel left to start. That isn't final, since a back-up, a `CUT`, a `REJECT` or an `AMEND` may give the order another, and a loom finds out only by asking again. If a block's checksum is wrong, ask for it again.

A block is these big-endian fields, so the smallest takes 18 bytes and one row. It never runs past the end of a towel.

| Bytes | Field |
|-|-|
| 8 | The first pick |
| 2 | The width of a row, in bytes |
| 2, 2, rows × width | One or more loops: the number of repeats, the number of rows, and the rows |
| 4 | The CRC-32 of all the bytes before it, as zlib works it out |

Names are 1 to 64 of `a-z`, `0-9` and `-`. A revision can have 65,535 rows, of up to 4,096 bytes each and 32 MiB in all. A design can have 10,000 revisions, an order a million towels and 100,000 slips, and a block 1 MiB. A slip past that gets `ERR full`.

## What's proved
**Blocks**
- A block's bytes expand to exactly the stored rows that its picks stand for, from wherever it begins, even inside a repeat. A new revision that's accepted is stored with the rows that were read from the upload.
- A block is no larger than the free memory that it's built for.
- A loom that's owed a block is refused only if a single row won't fit, and any other loom is refused. It's owed one at any pick from `woven` to `fed`, as long as it's on its latest sign-in and its cloth is still on the order. For a new towel, the order must also have one left, and the loom at most one unfinished.
- Sending a block moves `fed` to that block's end, unless it was already further.

**Towels**
- A loom's cloth is whole towels, one after another, and each is of one revision from its first row to its last.
- A new towel begins at the first row of the design's latest revision.

**Counts**
- A loom's finished towels are those whose last row is in its cloth. An order's count, which the looms and the office are told, is its looms' finished towels and its towels cut off, less the seconds among them.
- A report finishes just the towels whose last rows it passes, and a back-up takes off just those whose last rows were undone. So a towel that's woven again is finished once. A back-up to a pick past the last report also counts as a report of that pick. Signing in, starting a towel and cutting off a cloth don't change the number of finished towels.
- A working loom's report is accepted exactly when it's from `woven` to `fed`, and its back-up exactly when it's no further than `fed`.
- Feeding, reporting and backing up leave the other looms' cloths, the towels cut off, the other orders and the designs as they were. If they're refused, they change nothing. A loom that signs in finds its cloth as it left it, and a cut takes only the cloth that it names.
- The towels that are cut off, on a loom or still to start always add up to the order and one more for each second, and the count never exceeds the order.

**Seconds**
- A new slip makes its towel a second, and adds one to `unstarted`.
- It's accepted exactly when its order is open and has fewer than 100,000 slips, its towel is finished and isn't a second, and the server has found room for it. Finding that room is only tested. So is the record of which towels were finished on a cloth that's cut off.
- A new revision or order records that there's room for the next 1,000 slips. That those slips are then given it is only tested.
- A second is passed exactly when its order is open and has a towel to start, and that takes one from `unstarted`.
- Neither `REJECT` nor `PASS` changes any loom's cloth, or another order's numbers. If they're refused, they change nothing.
- Feeding a loom changes no slip's state, and nor does closing the order.
- Each second is made up once, and none is counted, whichever of today's requests are made. This, and what's said of seconds under Counts, relies on the store counting a cloth's seconds correctly, which is only tested.

**Quantities**
- `AMEND` is accepted exactly when its order is open, and the new quantity covers the towels that are cut off or on a loom, less the seconds. It sets the quantity, and moves `unstarted` by the difference.
- It changes nothing else: no count, no slip, no loom's cloth and no other order. If it's refused, or the order already has that quantity, it changes nothing at all.
- None of today's other requests changes an order's quantity. That's proved while the order is open. That `ORDER` sets the quantity that was asked for, and that `CLOSE` saves the one that the order had, is only tested.

**Repeats**
- A cut of a cloth that's already cut changes nothing. It's accepted as long as the order is open.
- A `REJECT` with a slip that's used changes nothing, and nor does a `PASS` of one that's passed. A true repeat is accepted as long as the order is open, whether or not there's room.
- An `ORDER` that repeats an open order's design and quantity is accepted whether or not there's room. One with a new name is accepted exactly when its design is stored and the server has found room for it. Finding that room is only tested.
- `CLOSE` is accepted for any order that's open or closed, returns what's saved, and leaves the other orders alone. A repeat changes nothing. Of the numbers that it saves, only `counted` is proved to be the order's.

**Every change to the saved data,** including any that's added later
- A revision never changes, and is kept while it's on order.
- Until it's closed, an order keeps its design, and its towels cut off, seconds included, never go down. A change to its quantity leaves its cloths, its towels cut off and its number of seconds as they were.
- An order ends only by being closed, which saves its count. What's saved then never changes or goes away, and no new order takes its name.
- A slip is kept for good, and keeps its towel. It's only entered or passed while its order is open.
- An order gains a second only with a new slip.
- Every open order's design is stored, and every towel on a loom has exactly as many rows as its stored revision.
- A row that a loom was sent never changes, until it's undone or cut off, or the order is closed.
- A slip that's passed or gone stays so, and a closed order's slips all keep their states.
- A loom's cloth number on an open order goes up by one when its cloth is cut off, and at no other time.

The first five of those are also checked as the server runs, and a change that broke one wouldn't be saved.

**Where the proofs stop.** They begin at a request that has been parsed, and end at the block and the numbers that go into its reply. They don't rule out a panic, which would fail that request and save nothing. They say nothing of time, memory or the disk, so a request that's called accepted above can still get `ERR full` or `ERR down`. They assume that Stet's store does what its authors say.

Some rules are proved for a store that began empty, and aren't checked of data that's already on disk: that each order's design is stored, that each towel has its revision's number of rows, that seconds are made up once and not counted, and that slips keep their states.

## What's only tested
- Reading requests and uploads, passing each to the right function, writing replies, and the checksum.
- That a repeated upload has the same rows, the looms' lines in `STATUS` and `CLOSE`, and which slips `SECONDS` lists, in what order.
- Checking tokens, at startup and at sign-in, and that a stranger learns nothing from a refusal. Timing isn't tested.
- When `UPLOAD`, a first `CUT` and `DISCARD` are accepted, that `ORDER` acts on the order that it names, and which word each refusal has.
- That a design's revisions are numbered in order and have one width, and that a towel that's undone to its first row goes back to the order.
- Just which seconds a back-up or a cut makes gone, and how many towels a cut records for later slips. Both are compared with a plain model.
- That 100,000 slips don't slow a loom, that a full store refuses new slips but not repeats, `PASS` or `AMEND`, and that data from before there were slips still opens.
- That designs, orders and slips leave room for compacting the log with 250 looms weaving, and that designs and orders leave room for 1,000 slips. What those take was found by measuring, on 64 MB and more, so a new version of Stet may need new figures in src/budget.stet, src/room.stet and src/pattern.stet.
- That a sign-in closes the loom's older connections and no others, whatever they were doing.
- That what's confirmed survives crashes, power cuts and disk faults, and requests that arrive at the same time.
- That requests stay quick with 10,000 orders and revisions, and that a store whose memory is full still feeds the looms, discards designs and compacts its log.
- That looms keep their connections through crowds of uploads, which upload is told `full` or `busy`, that a lone one is told promptly, and that an abandoned one gives its room back. What an upload needs was found by measuring Stet's runtime and store.
- Finding the repeats, though a mistake there couldn't change the rows that are woven. Folding is greedy, and loops don't nest.

test/mill.py runs the built server with the largest designs and 40 looms at once, test/uploads.py with up to 500 uploads at once on little memory, test/seconds.py with 100,000 slips, test/full_of_slips.py with slips until there's no room for more, test/full_of_designs_or_orders.py and test/full_of_random_mixes.py with designs and orders until there's none, test/verdicts.py with uploads that only just fit or don't, test/sign_ins.py with a loom that keeps reconnecting, and test/tokens.py with odd tokens. slow/one_cloth.py, which the gate doesn't run, puts all the slips on one cloth. The `Loom` class in test/helpers/clients.py is a small example of a client.
