// Storing, finding and discarding designs.
part of state

pub data Design { revision: Revision, width: Width, rows: RowCount }

// Describes the design's latest revision.
pub fn State.design(self, design_name: Name) -> Design? {
  claim if result is some(latest) {
    @patterns.row((design_name, latest.revision)) is some(pattern)
      and pattern.rows == latest.rows
      and pattern.width == latest.width
  }

  claim every revision: Revision {
    @patterns.row((design_name, revision)) is none
      or (result is some(latest) and revision <= latest.revision)
  }

  var newest_first = @patterns.all().under(design_name).reversed()
  key = (try newest_first.next()).key()

  // This runs for every block, so it reads the pattern in place. `value` would copy its rows.
  @patterns.read(key, pattern => Design {
    revision: key.1,
    width: pattern.width,
    rows: pattern.rows,
  })
}

pub fn State.pattern(self, design_name: Name, revision: Revision) -> Pattern? {
  @patterns.get((design_name, revision))
}

// The log is compacted a row at a time, so it takes what the largest revision does.
pub fn State.bytes_to_compact(self) -> Int {
  var largest_first = @patterns.all_by(it => it.bytes_to_save).reversed()
  largest = largest_first.next() else return 0
  largest.value().bytes_to_save()
}

// Adding the same revision again changes nothing, so an upload is safe to repeat.
pub fn State.add_revision(edit self, design_name: Name, revision: Revision, pattern: Pattern) {
  // **Uploading.** If it's accepted, the stored revision has exactly the rows that were uploaded.
  claim if succeeds {
    @patterns.row((design_name, revision)) is some(saved)
      and saved.width == pattern.width
      and saved.threads == pattern.threads
  }

  claim if succeeds and (old @patterns).row((design_name, revision)) is none {
    @promised_slips_left() == 1_000
  }

  claim @keeps_count_of_seconds(old self) and @keeps_quantities(old self)

  if @patterns.read((design_name, revision), saved => saved.has_same_rows(pattern))
      is some(is_same) {
    if not is_same { fail Refusal.conflict }
    return
  }

  latest = @design(design_name)
  if revision != (latest?.revision else 0) + 1 { fail Refusal.gap }

  // The looms are threaded for one width, and go from one revision to the next without stopping.
  if latest is some(design) and design.width != pattern.width { fail Refusal.width }
  @patterns.insert((design_name, revision), pattern)
  @promise_slips()
}

pub fn State.discard_design(edit self, design_name: Name) {
  claim identical(self, State { ..old self, patterns: @patterns })
  claim @keeps_count_of_seconds(old self) and @keeps_quantities(old self)
  claim if succeeds { not @is_ordered(design_name) }
  claim every revision: Revision { fails or @patterns.row((design_name, revision)) is none }
  claim every key: (Name, Revision) {
    (succeeds and key.0 == design_name and @patterns.row(key) is none)
      or identical(@patterns.row(key), (old @patterns).row(key))
  }

  if @design(design_name) is none { fail Refusal.missing }
  if @is_ordered(design_name) { fail Refusal.ordered }
  keys = @patterns.all().under(design_name).keys()
  prove every key in keys { key.0 == design_name }
  for done, key in keys {
    invariant every at in 0..done { @patterns.row(keys[at]) is none }
    invariant every other: (Name, Revision) {
      (other.0 == design_name and @patterns.row(other) is none)
        or identical(@patterns.row(other), (old @patterns).row(other))
    }

    @patterns.remove(key)
  }
}

fn State.is_ordered(self, design_name: Name) -> Bool {
  // The rules and the code both call this, so only this claim would notice a mistake in it.
  claim result == any order_name: Name { @orders.row(order_name)?.design == design_name }

  @orders.count_by(it => it.design, design_name) > 0
}
