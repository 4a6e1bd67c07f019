// What feed.stet takes for granted about a page. Batches are tested in scenes/.
import ./board { Board, Entry, Row }
import ./state { Experiment }
import ./trials { max_group_values, Reading, Trial }

test "a page of the longest lines fits, with its summaries" {
  name = Name("n".repeat(32))
  experiment = Experiment { step: 0.000000001, unit: "u".repeat(32), family: 1 }
  reading = Reading { value: -1_000_000_000, tick: 1, time: Moment.epoch() }
  entry = Entry {
    group: name,
    number: 50,
    reading,
    kind: :correction(reading.value, "typo"),
    after: name,
  }

  row = Row { group: name, number: 50, trial: Trial(reading) }
  fullest = Board { rows: List.filled(5_000, row), exposures: Map() }

  results = report.results(name, experiment, List.filled(max_page_entries, entry))
  expect Unsent.of(results + report.summaries(name, experiment, fullest)) is not none
}

test "a batch of one group's values fits on one page" { expect max_group_values < max_page_entries }
