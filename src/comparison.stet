// Compares a board's groups, with one vote for each.
part of board

// One group's share of the class summary and of the independent one.
pub data Bench { group: Name, class: Summary, independent: Summary }

// The benches are in order of name, and the two summaries are of their exact medians.
pub data Comparison { benches: List<Bench>, class: Summary, independent: Summary }

pub fn Board.compare(self, step: Step) -> Comparison {
  // **One vote each.** Every group on the board is listed and counted once, and no other is.
  claim result.benches.strictly_sorted((a, b) => a.group < b.group)
  claim every row in @rows { result.benches.any(bench => bench.group == row.group) }
  claim every bench in result.benches { @rows.any(row => row.group == bench.group) }
  claim result.class.count == result.benches.size

  // One side has each trial's latest value, and the other has only independent ones.
  claim every bench in result.benches {
    bench.class == summary.summarize(@latest_values_spec(bench.group), step)
      and bench.independent == summary.summarize(@independent_values_spec(bench.group), step)
  }

  claim result.class
    == summary.summarize_medians(result.benches.map(it => @latest_values_spec(it.group)), step)
  claim result.independent
    == summary.summarize_medians(result.benches.map(it => @independent_values_spec(it.group)), step)

  groups = @values_by_group()
  benches = groups.map(it => Bench {
    group: it.group,
    class: summary.summarize(it.latest, step),
    independent: summary.summarize(it.independent, step),
  })

  latest = groups.map(it => it.latest)
  independent = groups.map(it => it.independent)
  prove identical(latest, benches.map(it => @latest_values_spec(it.group)))
  prove identical(independent, benches.map(it => @independent_values_spec(it.group)))

  Comparison {
    benches,
    class: summary.summarize_medians(latest, step),
    independent: summary.summarize_medians(independent, step),
  }
}

data GroupValues { group: Name, latest: List<Value>, independent: List<Value> }

fn Board.values_by_group(self) -> List<GroupValues> {
  claim result.strictly_sorted((a, b) => a.group < b.group)
  claim every row in @rows { result.any(it => it.group == row.group) }
  claim every it in result { @rows.any(row => row.group == it.group) }
  claim every it in result {
    identical(it.latest, @latest_values_spec(it.group))
      and identical(it.independent, @independent_values_spec(it.group))
  }

  var groups = @rows.map(row => row.group)
  prove every i in 0..@rows.size { groups[i] == @rows[i].group }
  groups.sort()
  groups.dedup()
  prove every row in @rows { groups.has(row.group) }
  groups.map(group => @values_of(group))
}

fn Board.values_of(self, group: Name) -> GroupValues {
  claim result.group == group
  claim identical(result.latest, @latest_values_spec(group))
  claim identical(result.independent, @independent_values_spec(group))

  own = @rows.filter(row => row.group == group)
  GroupValues {
    group,
    latest: own.map(row => row.trial.latest_value()),
    independent: own.filter_map(row => @independent_value(row)),
  }
}

// This and `independent_values_spec` specify the two lists that `values_of` returns.
spec fn Board.latest_values_spec(self, group: Name) -> List<Value> {
  @rows.filter(row => row.group == group).map(row => row.latest_value_spec())
}

spec fn Board.independent_values_spec(self, group: Name) -> List<Value> {
  @rows.filter(row => row.group == group).filter_map(row => @independent_value_spec(row))
}
