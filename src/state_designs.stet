// Storing, finding and discarding designs.
part of state

pub data Design { revision: Revision, width: Width, rows: RowCount }

// Describes the design's latest revision.
pub fn State.design(self, name: Name) -> Design? {
  claim if result is some(found) {
    @patterns.row((name, found.revision)) is some(pattern)
      and pattern.rows == found.rows
      and pattern.width == found.width
  }

  claim every revision: Revision {
    @patterns.row((name, revision)) is none
      or (result is some(found) and revision <= found.revision)
  }

  var newest_first = @patterns.all().under(name).reversed()
  key = (try newest_first.next()).key()

  // This runs for every block, so it reads the pattern in place. `value` would copy its rows.
  @patterns.read(key, pattern => Design {
    revision: key.1,
    width: pattern.width,
    rows: pattern.rows,
  })
}

pub fn State.pattern(self, name: Name, revision: Revision) -> Pattern? {
  @patterns.get((name, revision))
}

// The log is compacted a row at a time, so it takes what the largest revision does.
pub fn State.bytes_to_compact(self) -> Int {
  var largest_first = @patterns.all_by(it => it.bytes_to_save).reversed()
  largest = largest_first.next() else return 0
  largest.value().bytes_to_save()
}

// Adding the same revision again changes nothing, so an upload is safe to repeat.
pub fn State.add_revision(edit self, name: Name, revision: Revision, pattern: Pattern) {
  // **Uploading.** If it's accepted, the stored revision has exactly the rows that were uploaded.
  claim if succeeds {
    @patterns.row((name, revision)) is some(saved)
      and saved.width == pattern.width
      and saved.threads == pattern.threads
  }

  claim if succeeds and (old @patterns).row((name, revision)) is none {
    @promised_slips_left() == 1_000
  }

  claim @keeps_count_of_seconds(old self) and @keeps_quantities(old self)

  if @patterns.read((name, revision), saved => saved.has_same_rows(pattern)) is some(is_same) {
    if not is_same { fail Refusal.conflict }
    return
  }

  latest = @design(name)
  if revision != (latest?.revision else 0) + 1 { fail Refusal.gap }

  // The looms are threaded for one width, and go from one revision to the next without stopping.
  if latest is some(design) and design.width != pattern.width { fail Refusal.width }
  @patterns.insert((name, revision), pattern)
  @promise_slips()
}

pub fn State.discard_design(edit self, name: Name) {
  claim identical(self, State { ..old self, patterns: @patterns })
  claim @keeps_count_of_seconds(old self) and @keeps_quantities(old self)
  claim if succeeds { not @is_ordered(name) }
  claim every revision: Revision { fails or @patterns.row((name, revision)) is none }
  claim every key: (Name, Revision) {
    (succeeds and key.0 == name and @patterns.row(key) is none)
      or identical(@patterns.row(key), (old @patterns).row(key))
  }

  if @design(name) is none { fail Refusal.missing }
  if @is_ordered(name) { fail Refusal.ordered }
  keys = @patterns.all().under(name).keys()
  prove every key in keys { key.0 == name }
  for done, key in keys {
    invariant every at in 0..done { @patterns.row(keys[at]) is none }
    invariant every other: (Name, Revision) {
      (other.0 == name and @patterns.row(other) is none)
        or identical(@patterns.row(other), (old @patterns).row(other))
    }

    @patterns.remove(key)
  }
}

fn State.is_ordered(self, design: Name) -> Bool {
  // The rules and the code both call this, so only this claim would notice a mistake in it.
  claim result == any name: Name { @orders.row(name)?.design == design }

  @orders.count_by(it => it.design, design) > 0
}
