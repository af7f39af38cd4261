# Towel loom pattern feed

A TCP server that feeds long weaving patterns to looms with tiny memories. It folds repeated rows into loops, sends them in checked blocks, resumes at the right row after a thread breaks, and counts finished towels against the order. A bath towel of 1.3 MB reaches a loom with 16 KB of memory as 50 KB of blocks.

## Running it
    stet build
    export OFFICE_TOKENS=ann:change-this-office-token LOOM_TOKENS=loom-1:change-this-loom-token
    tmp/main --listen 127.0.0.1:7400 --data data

Each variable is a list of `name:token` pairs, with commas between them. A loom is known by its token's name. Nothing is encrypted, so keep the server on the mill's own network.

In another bash shell, upload a design of 102 rows and order two towels. Then act as a loom with 24 bytes free, whose thread breaks after five picks. Its first block is 50 repeats of `aa 55`, and its second is 47 of `55 aa`.

    exec 3<>/dev/tcp/127.0.0.1/7400 4<>/dev/tcp/127.0.0.1/7400
    printf '%s\n' 'OFFICE change-this-office-token' 'UPLOAD bath 1 1 102' \
      $(yes aa 55 | head -n 50) ff 00 'ORDER hotel bath 2' >&3
    head -n 3 <&3
    printf '%s\n' 'LOOM change-this-loom-token hotel' 'FEED 0 24' 'BACK 5' 'FEED 5 24' >&4
    timeout 1 cat <&4 | od -An -tx1z

## The protocol
A request is a line of words. The reply is `OK …`, or `ERR word` (src/refusal.stet explains each word but `down`). A refused request changes nothing. After `ERR down` or no reply it may have taken effect, so connect again and repeat it. The server closes the connection after `bad`, `replaced`, `down` and a failed sign-in.

| The office sends | Reply | |
|-|-|-|
| `OFFICE token` | `OK` | Signs in. |
| `UPLOAD design revision width rows` | `OK` | Each row follows on its own line, as `width` bytes in hex. The rows are one towel, and revisions count from 1. |
| `DESIGN design` | `OK revision width rows` | Describes the latest revision. |
| `ORDER order design quantity` | `OK` | Places an order. |
| `STATUS order` | `OK finished quantity unstarted design n` | Then come n lines of `loom finished woven fed`. |
| `CUT order loom` | `OK` | Says that the loom's cloth was cut off. Its finished towels count for good, its unfinished ones go back to the order, and it starts again from pick 0. Check `STATUS` before you repeat this one. |
| `CLOSE order` | As for `STATUS` | Removes an order, complete or not. |
| `DISCARD design` | `OK` | Removes a design that no order is for. |

A *pick* is one pass across the cloth. A loom counts its picks on an order from 0, and the count runs on from one towel to the next. It counts down as it undoes weaving.

| A loom sends | Reply | |
|-|-|-|
| `LOOM token order` | `OK woven fed width` | Signs in. `woven` is its last report, and it has been sent the picks before `fed`. It must drop any later ones that it holds. |
| `FEED pick free` | `OK size rows towel row revision` | Then come `size` bytes of a block that begins at `pick`, which can be anywhere from `woven` to `fed`. `free` is its free memory in bytes. `towel` and `row` count from 0. |
| `WOVEN picks` | `OK finished quantity` | Reports its progress, and gets the order's. |
| `BACK picks` | `OK finished quantity` | Says that it has backed up until only this many picks are woven, and has dropped its blocks. |

`FEED` gets `ERR done` when the order has no towel left to start. If a block's checksum is wrong, ask for it again.

A block is these big-endian fields, so the smallest takes 18 bytes and one row. It never runs past the end of a towel.

| Bytes | Field |
|-|-|
| 8 | The first pick |
| 2 | The width of a row, in bytes |
| 2, 2, rows × width | One or more loops: the number of repeats, the number of rows, and the rows |
| 4 | The CRC-32 of all the bytes before it, as zlib works it out |

Names are 1 to 64 of `a-z`, `0-9` and `-`. A revision can have 65,535 rows, of up to 4,096 bytes each and 32 MiB in all. A design can have 10,000 revisions, an order a million towels, and a block 1 MiB.

## What's proved
- A block's bytes expand to exactly the stored rows that its picks stand for, from wherever it begins, even inside a repeat.
- A block is no larger than the free memory that it's built for. Building one fails only if a single row won't fit.
- A loom's cloth is whole towels, one after another, and each is of one revision from its first row to its last. Feeding, reporting and backing up never change a row that was sent and hasn't been undone.
- A loom's count is the number of towels whose last row is in its cloth. After a back-up, it's the count for that pick, so a towel that's woven again counts once.
- The towels that are cut off, on a loom or still to start always add up to the order, and the finished count never exceeds it. Cutting off a cloth doesn't change that count.

Every change is checked for one more rule, and isn't saved if it breaks it: a revision never changes, and is kept while it's on order.

## What's only tested
Reading requests and uploads, writing replies, the checksum, signing in, shutting out a loom's old connection, that each command reaches the right loom's cloth, that a new towel gets the latest revision and its length, how far a loom has been fed, and that what's confirmed survives crashes, power cuts and disk faults. So is finding the repeats, though a mistake there couldn't change the rows that are woven. Folding is greedy, and loops don't nest.

test/mill.py runs the built server with the largest designs and 40 looms at once. Its `Loom` class is a small example of a client.
