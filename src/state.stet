// The stored data, and the rules that every change to it has to follow.
import server/saved_state
import server/store
import ./groups { Groups }
import ./names { Name, Unit }
import ./quantity { Step }
import ./rejection { Rejection }

const max_experiments = 100

pub data Experiment { step: Step, unit: Unit }

pub type State {
  pub groups: Groups = Groups(),
  pub readonly experiments: store.Table<Name, Experiment> = store.Table(),
}

pub State is store.Tables

pub const database = saved_state.Database<State>.new()

pub State is saved_state.Stored {
  fn rules(_before: State, _after: State, edit _tx: saved_state.Tx) {}
}

// ## Experiments

pub fn State.add_experiment(edit self, name: Name, step: Step, unit: Unit) {
  if @experiments.has(name) { fail Rejection.exists }
  if @experiments.size() >= max_experiments { fail Rejection.full }
  @experiments.insert(name, Experiment { step, unit })
}
