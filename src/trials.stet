// One trial of an experiment by one group, with every value that it has had.
import server/store
import ./names { Reason }
import ./quantity { Value }
import ./rejection { Rejection }

const max_trials = 50      // For each group in each experiment.
const max_corrections = 9  // For each trial.

// The most values that one group can commit in one experiment.
pub const max_group_values = max_trials * (1 + max_corrections)

// A group numbers its own trials, so that a request that's sent twice doesn't count twice.
pub type TrialNumber = Int where 1 <= it <= max_trials

// A place in the order of the broker's events. Unlike the time, it never ties or goes back.
pub type Tick = Int

// A value as it was committed. `time` is only for people to read.
pub data Reading { value: Value, tick: Tick, time: Moment }

pub data Correction { reading: Reading, reason: Reason }

// What became of a trial or a correction that was accepted. A repeat adds nothing to the record.
pub type Outcome = recorded | repeat

// Every board has a copy of each trial, so the corrections and their long reasons are shared.
pub type Trial {
  pub readonly original: Reading,
  pub readonly corrections: Frozen<List<Correction>> = Frozen.of([]),
}

pub Trial is store.Row

pub fn Trial.new(original: Reading) -> Trial { Trial { original } }

// Whether each of its values had been committed by `tick`.
pub spec fn Trial.is_all_by(self, tick: Tick) -> Bool {
  @original.tick <= tick and every correction in @corrections { correction.reading.tick <= tick }
}

pub fn Trial.correct(edit self, correction: Correction) {
  claim @original == old @original
  claim succeeds == (old @corrections.size < max_corrections)
  claim @corrections.value
    == if succeeds { old @corrections.value + [correction] } else { old @corrections.value }

  if @corrections.size >= max_corrections { fail Rejection.too_many }
  @corrections.edit_value(corrections => corrections.push(correction))
}

pub fn Trial.latest_value(self) -> Value {
  claim result
    == if @corrections.size == 0 {
      @original.value
    } else {
      @corrections[@corrections.size - 1].reading.value
    }

  @corrections.last()?.reading.value else @original.value
}

// The value as it stood just before `tick`, or none if the trial hadn't been published by then.
pub fn Trial.value_before(self, tick: Tick) -> Value? {
  if @original.tick >= tick { return none }
  in_time = @corrections.last_where(correction => correction.reading.tick < tick)
  in_time?.reading.value else @original.value
}
