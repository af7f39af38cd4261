// Why a request was refused. The client gets "ERR" and the case's name.
pub type Refusal =
  | bad       // The line is malformed, or a number in it is out of range.
  | denied    // The token is wrong.
  | busy      // The server has no room, or has seen too many wrong tokens from that address.
  | missing   // There's nothing by that name.
  | conflict  // That name or number is taken by something different.
  | gap       // The revision before this one hasn't been uploaded.
  | width     // The revision isn't as wide as the design's earlier ones.
  | memory    // The loom's free memory can't hold a block of one row.
