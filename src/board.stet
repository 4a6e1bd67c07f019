// An experiment's results at one moment.
import ./names { Name }
import ./quantity { Value }
import ./trials { Trial, TrialNumber }

pub data Row { group: Name, number: TrialNumber, trial: Trial }

pub data Board { rows: List<Row> }

// The values for the class summary.
pub fn Board.class_values(self) -> List<Value> { @rows.map(row => row.trial.original.value) }
