// A plain list of values for the tests to compare the store with, and a workload that changes both.

import random
import ../chip { Chip }
import ../flash { Flash, PowerLost }
import ../ringstore { Store, Write }

pub type Values = List<List<u8>?>

pub type Model {
  // What the store has acknowledged, and what it would hold if the commit in flight went through.
  pub acknowledged: Values,
  pub attempted: Values,
  commits: Int = 0,
  rng: random.Rng,
}

pub fn Model.new(key_count: Size, seed: Int) -> Model {
  empty: Values = List.filled(key_count, none)
  Model { acknowledged: empty, attempted: empty, rng: random.new(seed) }
}

pub fn values_in(store: Store) -> Values { List.filled_by(store.key_count, key => store.get(key)) }

// Whichever way recovery settles an interrupted commit, it has to stay that way.
pub fn Model.open(edit self) -> Store {
  store = Store.open(@acknowledged.size)
  found = values_in(store)
  expect found == @acknowledged or found == @attempted
  @acknowledged = found
  @attempted = found
  store
}

fn Model.commit(edit self, edit store: Store, keys: [Int]) {
  @commits += 1
  values = keys.map(key => "{key}:{@commits}")
  for at, key in keys { @attempted[key] = copy values[at].bytes }
  store.commit(List.filled_by(keys.size, at => Write { key: keys[at], value: values[at].bytes }))
  @acknowledged = @attempted
}

// Opens the store and makes random commits, until they're done or the power fails.
pub fn Model.run(edit self, edit chip: Chip, commits: Size) {
  with Flash = edit chip {
    @work(commits) catch PowerLost(_) {}
  }
}

pub fn Model.work(edit self, commits: Size) {
  var store = @open()
  @commit_at_random(edit store, commits)
}

pub fn Model.commit_at_random(edit self, edit store: Store, commits: Size) {
  for _ in 0..commits {
    // High keys are seldom written, so their pages outlive their rings, and get moved.
    candidates = List.filled_by(1 + @rng.below(store.key_count), key => key)
    size = 1 + @rng.below(min(candidates.size, store.max_writes))
    keys = @rng.sample(candidates, size)
    @commit(edit store, keys)
  }

  found = values_in(store)
  expect found == @acknowledged
}

// A page that recovery had missed would come back once these commits superseded its link.
pub fn expect_to_carry_on(crashed_chip: Chip, crashed_model: Model) {
  var chip = copy crashed_chip, model = copy crashed_model
  model.run(edit chip, 2)
  model.run(edit chip, 0)
}
