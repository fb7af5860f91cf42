// Runs a setup from start to finish, and keeps what the report needs.
import ./exact { Pattern }
import ./gas { State }
import ./lockstep { Run, Stop }
import ./setup { Setup }

// Some of the cells, in every method at one moment. Probes and whole profiles both use this.
pub data Snapshot {
  time: F64,
  step: Int,
  methods: List<List<State>>,  // in the setup's order of methods
  exact: List<State>?,         // none once the comparison is withheld
}

pub type Results {
  pub readonly setup: Setup,
  pub readonly pattern: Pattern,
  pub readonly probes: List<Snapshot> = [],  // the probes' cells, at each reported time
  pub readonly profile: Snapshot? = none,    // every cell, at the last reported time
  pub readonly stop: Stop? = none,
}
  claim every snapshot in @probes { is_withheld_in_time(snapshot, @pattern) }
  claim if @profile is some(snapshot) { is_withheld_in_time(snapshot, @pattern) }

spec fn is_withheld_in_time(snapshot: Snapshot, pattern: Pattern) -> Bool {
  (snapshot.exact is not none) == (snapshot.time < pattern.horizon.time)
}

// A run that stops still has results, for the reported times that it reached.
pub fn conduct(setup: Setup) -> Results {
  var results = Results { setup, pattern: Pattern(setup) }
  results.run_to_end() catch stop { results.stop = stop }
  results
}

fn Results.run_to_end(edit self) {
  var run = Run(@setup, @pattern.waves)
  @record(run)
  for report in 1..=@setup.reports {
    target = @setup.duration * (F64(report) / F64(@setup.reports))
    while run.time < target { run.step_toward(target) }
    @record(run)
  }
}

fn Results.record(edit self, run: Run) {
  profile = Snapshot {
    time: run.time,
    step: run.steps,
    methods: run.lanes.map(lane => lane.states),
    exact: @pattern.cells_at(run.time),
  }

  @probes.push(profile.only(@setup.probes.map(position => @setup.grid.cell_at(position))))
  @profile = profile
}

fn Snapshot.only(self, cells: [Int]) -> Snapshot {
  Snapshot {
    time: @time,
    step: @step,
    methods: @methods.map(states => cells.map(cell => states[cell])),
    exact: @exact.map(states => cells.map(cell => states[cell])),
  }
}
