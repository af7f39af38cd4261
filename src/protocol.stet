// Parses the lines that clients send. README.md lists the commands.
import codec
import ./refusal { Refusal }
import ./slips { TowelId }
import ./units { ClothNumber, Name, Pick, Quantity, Revision, RowCount, TowelIndex, Width }

pub const max_line_size = 512  // Only the rows of an upload may be longer.

// The first line of a connection.
pub type Greeting = office(token: Text) | loom(token: Text, order_name: Name)

pub data Upload { design: Name, revision: Revision, width: Width, rows: RowCount }

pub fn Upload.size(self) -> Size { @rows * @width }

pub type OfficeRequest =
  | upload(Upload)
  | show_design(design_name: Name)
  | show_order(order_name: Name)
  | list_seconds(order_name: Name)
  | change(OfficeChange)

// A request that changes the store, and is all on one line.
pub type OfficeChange =
  | add_order(order_name: Name, design_name: Name, quantity: Quantity)
  | amend(order_name: Name, quantity: Quantity)
  | cut(order_name: Name, loom: Name, cloth: ClothNumber)
  | reject(order_name: Name, slip_name: Name, towel: TowelId)
  | pass(order_name: Name, slip_name: Name)
  | close_order(order_name: Name)
  | discard_design(design_name: Name)

pub type LoomRequest = feed(pick: Pick, free_memory: Size) | woven(Pick) | back_up(Pick)

pub fn greeting(line: [u8]) -> Greeting {
  match words(line)[..] {
    ["OFFICE", token] => :office(token)
    ["LOOM", token, order] => :loom(token, name(order))
    else => fail Refusal.bad
  }
}

pub fn office_request(line: [u8]) -> OfficeRequest {
  request = words(line)
  match request[..] {
    ["UPLOAD", design, revision, width, rows] => :upload(upload(design, revision, width, rows))
    ["DESIGN", design] => :show_design(name(design))
    ["STATUS", order] => :show_order(name(order))
    ["SECONDS", order] => :list_seconds(name(order))
    else => :change(office_change(request))
  }
}

fn office_change(request: [Str]) -> OfficeChange {
  match request {
    ["ORDER", order, design, towels] => :add_order(name(order), name(design), quantity(towels))
    ["AMEND", order, towels] => :amend(name(order), quantity(towels))
    ["CUT", order, loom, cloth] => :cut(name(order), name(loom), cloth_number(cloth))
    ["REJECT", order, slip, loom, cloth, index] =>
      :reject(name(order), name(slip), towel(loom, cloth, index))
    ["PASS", order, slip] => :pass(name(order), name(slip))
    ["CLOSE", order] => :close_order(name(order))
    ["DISCARD", design] => :discard_design(name(design))
    else => fail Refusal.bad
  }
}

pub fn loom_request(line: [u8]) -> LoomRequest {
  match words(line)[..] {
    ["FEED", first, free_memory] => :feed(pick(first), size(free_memory))
    ["WOVEN", count] => :woven(pick(count))
    ["BACK", count] => :back_up(pick(count))
    else => fail Refusal.bad
  }
}

// Parses one of the lines that follow UPLOAD.
pub fn row(line: [u8], width: Width) -> List<u8> {
  threads = codec.from_hex(line) else fail Refusal.bad
  if threads.size != width { fail Refusal.bad }
  threads
}

fn upload(design: Str, revision: Str, width: Str, rows: Str) -> Upload {
  parsed = Upload {
    design: name(design),
    revision: Revision.of(number(revision)) else fail Refusal.bad,
    width: Width.of(number(width)) else fail Refusal.bad,
    rows: RowCount.of(number(rows)) else fail Refusal.bad,
  }

  if parsed.size() > units.max_pattern_size { fail Refusal.bad }
  parsed
}

fn towel(loom: Str, cloth: Str, index: Str) -> TowelId {
  TowelId {
    loom: name(loom),
    cloth: cloth_number(cloth),
    index: TowelIndex.of(number(index)) else fail Refusal.bad,
  }
}

fn words(line: [u8]) -> List<Str> { (line.utf8() else fail Refusal.bad).words().list() }
fn name(word: Str) -> Name { Name.of(word) else fail Refusal.bad }
fn number(word: Str) -> Int { word.parse_digits(10) else fail Refusal.bad }
fn quantity(word: Str) -> Quantity { Quantity.of(number(word)) else fail Refusal.bad }
fn cloth_number(word: Str) -> ClothNumber { ClothNumber.of(number(word)) else fail Refusal.bad }
fn pick(word: Str) -> Pick { Pick.of(number(word)) else fail Refusal.bad }
fn size(word: Str) -> Size { Size.of(number(word)) else fail Refusal.bad }
