// An experiment's results at one moment.
import ./names { Name }
import ./trials { Trial, TrialNumber }

pub data Row { group: Name, number: TrialNumber, trial: Trial }

pub data Board { rows: List<Row> }
