// A board is an experiment's results at one moment. It gives each value's standing, the two
// summaries, and each group's offset from the class.
part comparison

import ./names { Name, Reason }
import ./quantity { Number, Step, Value }
import ./summary { Summary }
import ./trials { Reading, Tick, Trial, TrialNumber }

pub data Row { group: Name, number: TrialNumber, trial: Trial }

// A group's earliest sighting that gives this experiment's answer away. `source` is where it was,
// which is this experiment or a linked one.
pub data Exposure { source: Name, tick: Tick }

// A group that has seen no revealing result isn't in `exposures`.
pub data Board { rows: List<Row>, exposures: Map<Name, Exposure> }

// One value that a group committed. `after` is the experiment that had given its answer away, or
// none if it's independent.
pub data Entry { group: Name, number: TrialNumber, reading: Reading, kind: EntryKind, after: Name? }
pub type EntryKind = original | correction(original: Value, reason: Reason)

// The ticks of the values that came after `since`, in order.
pub fn Board.ticks_after(self, since: Tick) -> List<Tick> {
  var ticks = List<Tick>()
  for row in @rows {
    ticks.push(row.trial.original.tick)
    for correction in row.trial.corrections { ticks.push(correction.reading.tick) }
  }

  ticks.filter(tick => tick > since).sorted()
}

// The entries are in the order that they were committed.
pub fn Board.entries_between(self, since: Tick, through: Tick) -> List<Entry> {
  // **No nudge is hidden.** An entry is independent only if its group hadn't seen the answer.
  claim every entry in result { entry.after == @revealed_by(entry.group, entry.reading.tick) }

  // Every entry was really committed, and no value is left out.
  claim every entry in result {
    since < entry.reading.tick <= through and @rows.any(row => row.holds(entry))
  }

  claim every row in @rows {
    if since < row.trial.original.tick <= through { lists(result, row, row.trial.original) }
  }

  claim every row in @rows, correction in row.trial.corrections {
    if since < correction.reading.tick <= through { lists(result, row, correction.reading) }
  }

  claim every i in 1..result.size { result[i - 1].reading.tick <= result[i].reading.tick }

  var entries = List<Entry>()
  for row in @rows {
    trial = row.trial
    if since < trial.original.tick <= through {
      entries.push(@entry(row, trial.original, :original))
    }

    for correction in trial.corrections {
      if not (since < correction.reading.tick <= through) { continue }
      kind = EntryKind.correction(trial.original.value, correction.reason)
      entries.push(@entry(row, correction.reading, kind))
    }
  }

  entries.sort_by_int(entry => entry.reading.tick)
  entries
}

fn Board.entry(self, row: Row, reading: Reading, kind: EntryKind) -> Entry {
  after = @revealed_by(row.group, reading.tick)
  Entry { group: row.group, number: row.number, reading, kind, after }
}

pub spec fn Row.is_before(self, other: Row) -> Bool {
  @group < other.group or (@group == other.group and @number < other.number)
}

spec fn Row.holds(self, entry: Entry) -> Bool {
  entry.group == @group and entry.number == @number and match entry.kind {
    :original => entry.reading == @trial.original
    :correction(original, reason) => original == @trial.original.value
      and @trial.corrections.any(it => it.reading == entry.reading and it.reason == reason)
  }
}

spec fn lists(entries: [Entry], row: Row, reading: Reading) -> Bool {
  any entry in entries {
    entry.group == row.group and entry.number == row.number and entry.reading == reading
  }
}

// Returns the experiment that had revealed the answer to a group by then, if any had.
pub fn Board.revealed_by(self, group: Name, tick: Tick) -> Name? {
  exposure = try @exposures.get(group)
  if exposure.tick <= tick { exposure.source } else { none }
}

// This follows every correction.
pub fn Board.class_summary(self, step: Step) -> Summary {
  // It's of each trial's latest value, just as that was committed.
  claim result == summary.summarize(@rows.map(row => row.latest_value_spec()), step)

  summary.summarize(@rows.map(row => row.trial.latest_value()), step)
}

// No later correction can nudge this one.
pub fn Board.independent_summary(self, step: Step) -> Summary {
  // **The independent summary.** It's of one value from each trial that was published before its
  // group saw a revealing result. That's the latest one from before then, just as it was committed.
  claim result == summary.summarize(@rows.filter_map(row => @independent_value_spec(row)), step)

  summary.summarize(@rows.filter_map(row => @independent_value(row)), step)
}

// How far each of these groups' medians is above the class summary's.
pub fn Board.offsets(self, groups: [Name], step: Step) -> List<Number?> {
  claim result.size == groups.size
  claim every i in 0..groups.size { @has_offset(groups[i], result[i], step) }
  claim every i in 0..groups.size {
    (result[i] is not none) == @rows.any(row => row.group == groups[i])
  }

  shares = groups.map(group => @values_of(group).latest)
  summary.median_offsets(shares, @rows.map(row => row.trial.latest_value()), step)
}

// Whether this is the median of the group's latest values less that of every trial's, rounded once.
pub spec fn Board.has_offset(self, group: Name, offset: Number?, step: Step) -> Bool {
  summary.is_offset(
    offset,
    @latest_values_spec(group),
    @rows.map(row => row.latest_value_spec()),
    step,
  )
}

// This specifies `Trial.latest_value`.
spec fn Row.latest_value_spec(self) -> Value {
  values = [@trial.original.value] + @trial.corrections.map(it => it.reading.value)
  values[values.size - 1]
}

spec fn Board.independent_value_spec(self, row: Row) -> Value? {
  if @revealed_by(row.group, row.trial.original.tick) is not none { return none }
  latest = row.trial.corrections.last_where(it => @revealed_by(row.group, it.reading.tick) is none)
  latest?.reading.value else row.trial.original.value
}

fn Board.independent_value(self, row: Row) -> Value? {
  claim result == @independent_value_spec(row)

  exposure = @exposures.get(row.group) else return row.trial.latest_value()
  row.trial.value_before(exposure.tick)
}

pub proof fn same_standings_make_same_summaries(one: Board, other: Board, step: Step) {
  require identical(one.rows, other.rows)
  require every group: Name, tick: Tick {
    (one.revealed_by(group, tick) is none) == (other.revealed_by(group, tick) is none)
  }

  claim one.class_summary(step) == other.class_summary(step)
  claim one.independent_summary(step) == other.independent_summary(step)

  prove every row in one.rows {
    one.independent_value_spec(row) == other.independent_value_spec(row)
  }
}
