// Chooses where each loop of a block begins and ends. It's greedy, so a block isn't always the
// fullest one possible.
import ./repeats { Run }
import ./units { Width }

pub const loop_header_size = 4

// Walks forward through a pattern's runs, so that each row looks only at those that it's in.
pub type Folder { width: Width, upcoming: [Run], current: List<Run> = [] }

pub fn Folder.new(runs: [Run], width: Width) -> Folder { Folder { width, upcoming: runs } }

// Returns how many rows, starting at `row`, to put in the next loop. That's one repeat of a motif,
// or else the rows that lead up to the next motif. Each call has to be for a later row.
pub fn Folder.next_loop_rows(edit self, row: Int, max_rows: Int) -> Int {
  require max_rows >= 1
  claim 1 <= result <= max_rows

  if @best_run(row, max_rows) is some(run) { return run.period }
  for rows in 1..max_rows {
    if @best_run(row + rows, max_rows - rows) is not none { return rows }
  }

  max_rows
}

// A run can be entered at any row. Partway through a repeat, its motif is just rotated.
fn Folder.best_run(edit self, row: Int, max_rows: Int) -> Run? {
  claim if result is some(run) { run.period <= max_rows }

  while @upcoming.first() is some(run) and run.start <= row {
    @current.push(run)
    @upcoming = @upcoming[1..]
  }

  @current.retain(run => is_worth_a_loop(run, row, @width))
  @current.filter(run => run.period <= max_rows).max_by(run => rows_per_byte(run, row, @width))
}

fn repeats_left(run: Run, row: Int) -> Int { (run.end - row) / run.period }

// A loop costs its own header, and another for the rows that follow it.
fn is_worth_a_loop(run: Run, row: Int, width: Width) -> Bool {
  (repeats_left(run, row) - 1) * run.period * width > 2 * loop_header_size
}

fn rows_per_byte(run: Run, row: Int, width: Width) -> F64 {
  F64(repeats_left(run, row) * run.period) / F64(loop_header_size + run.period * width)
}
