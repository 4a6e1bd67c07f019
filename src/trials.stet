// One trial of an experiment by one group.
import server/store
import ./quantity { Value }

const max_trials = 50  // For each group in each experiment.

// A group numbers its own trials, so that a request that's sent twice doesn't count twice.
pub type TrialNumber = Int where 1 <= it <= max_trials

// A place in the order of the broker's events. Unlike the time, it never ties or goes back.
pub type Tick = Int

// A value as it was committed. `time` is only for people to read.
pub data Reading { value: Value, tick: Tick, time: Moment }

pub type Trial { pub readonly original: Reading }
pub Trial is store.Row

pub fn Trial.new(original: Reading) -> Trial { Trial { original } }
