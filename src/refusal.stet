// Why a request was refused. The client gets "ERR" and the case's name. README.md lists them too.
pub type Refusal =
  | bad       // The line is malformed, or a number in it is out of range.
  | denied    // The token is wrong.
  | busy      // Other uploads have the room, or there are too many connections or wrong tokens.
  | full      // There's no room for another design, order or slip.
  | missing   // There's nothing by that name, or no such finished towel.
  | conflict  // That name or number is taken by something different, or the towel is a second.
  | gap       // The revision before this one hasn't been uploaded.
  | width     // The revision isn't as wide as the design's earlier ones.
  | ordered   // The design can't be discarded, because an open order is for it.
  | memory    // The loom's free memory can't hold a block of one row.
  | ahead     // The pick is past the rows that the loom has been sent.
  | behind    // The pick is before the loom's last report, and it hasn't backed up.
  | early     // The loom has to finish a towel before it starts another.
  | done      // The order has too few towels that haven't been started.
  | replaced  // The loom has signed in again on another connection.

pub fn Refusal.reply(self) -> Text { "ERR {@name}\n" }
