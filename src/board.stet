// An experiment's results at one moment, and which of them are independent.
import ./names { Name }
import ./quantity { Value }
import ./trials { Tick, Trial, TrialNumber }

pub data Row { group: Name, number: TrialNumber, trial: Trial }

// The first time that a group saw a revealing result, and the experiment that it came from.
pub data Exposure { source: Name, tick: Tick }

// A group that has seen no revealing result isn't in `exposures`.
pub data Board { rows: List<Row>, exposures: Map<Name, Exposure> }

// Returns the experiment that had revealed the answer to a group by then, if any had.
pub fn Board.revealed_by(self, group: Name, tick: Tick) -> Name? {
  exposure = try @exposures.get(group)
  if exposure.tick <= tick { exposure.source } else { none }
}

// The values for the class summary.
pub fn Board.class_values(self) -> List<Value> { @rows.map(row => row.trial.original.value) }

// The values for the independent summary.
pub fn Board.independent_values(self) -> List<Value> {
  @rows.filter_map(row => @independent_value(row))
}

fn Board.independent_value(self, row: Row) -> Value? {
  reading = row.trial.original
  if @revealed_by(row.group, reading.tick) is none { reading.value } else { none }
}
