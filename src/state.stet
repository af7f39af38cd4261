// The saved data, and the rules that every change to it has to follow.
import server/saved_state
import server/store
import ./pattern { Pattern }
import ./refusal { Refusal }
import ./units { Name, Revision, RowCount, Width }

pub type State {
  // Old revisions are kept, since a loom may be weaving one, or may back up into one.
  patterns: store.Table<(Name, Revision), Pattern> = store.Table(),
}

pub State is store.Tables

pub const database = saved_state.Database<State>.new()

pub State is saved_state.Stored {
  // This runs after every change, and nothing is saved if a rule is broken.
  fn rules(before: State, after: State, edit tx: saved_state.Tx) {
    patterns_are_fixed = after.patterns.all_old_rows(before.patterns, _ => false)
    tx.guard_rule("a revision's rows never change", patterns_are_fixed)
  }
}

// ## Designs

pub data Design { revision: Revision, width: Width, rows: RowCount }

// Describes the design's latest revision.
pub fn State.design(self, name: Name) -> Design? {
  var newest_first = @patterns.all().under(name).reversed()
  newest = try newest_first.next()
  pattern = newest.value()
  Design { revision: newest.key().1, width: pattern.width, rows: pattern.rows }
}

// Adding the same revision again changes nothing, so an upload is safe to repeat.
pub fn State.add_revision(edit self, name: Name, revision: Revision, pattern: Pattern) {
  if @patterns.read((name, revision), saved => saved.has_same_rows(pattern)) is some(is_same) {
    if not is_same { fail Refusal.conflict }
    return
  }

  latest = @design(name)
  if revision != (latest?.revision else 0) + 1 { fail Refusal.gap }

  // The looms are threaded for one width, and go from one revision to the next without stopping.
  if latest is some(design) and design.width != pattern.width { fail Refusal.width }
  @patterns.insert((name, revision), pattern)
}
