// Compares a board's groups, with one vote for each.
part of board

// One group's share of the class summary and of the independent one.
pub data Bench { group: Name, class: Summary, independent: Summary }

// The benches are in order of name, and the two summaries are of their exact medians.
pub data Comparison { benches: List<Bench>, class: Summary, independent: Summary }

pub fn Board.compare(self, step: Step) -> Comparison {
  rows_by_group = @rows.group_by(row => row.group)
  groups = rows_by_group.keys().sorted()
  latest = groups.map(group => rows_by_group[group].map(row => row.trial.latest_value()))
  blind = groups.map(group => rows_by_group[group].filter_map(row => @independent_value(row)))

  Comparison {
    benches: List.filled_by(groups.size, i => Bench {
      group: groups[i],
      class: summary.summarize(latest[i], step),
      independent: summary.summarize(blind[i], step),
    }),
    class: summary.summarize_medians(latest, step),
    independent: summary.summarize_medians(blind, step),
  }
}
