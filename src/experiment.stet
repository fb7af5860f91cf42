// Runs a setup from start to finish, and keeps what the report needs.
import ./exact { Pattern }
import ./gas { State }
import ./grid { Side }
import ./lockstep { Run, Stop }
import ./measure { Rating, Site }
import ./reflections { Reflection }
import ./setup { Setup }
import ./sketch { Sketch, Sketcher }
import ./watch { Watch }
import ./waves { Wave }

// Some of the cells, in every method at one moment. Probes and whole profiles both use this.
pub data Snapshot {
  time: F64,
  step: Int,
  methods: List<List<State>>,  // in the setup's order of methods
  exact: List<State>?,         // none once the comparison is withheld
}

// How the methods compare with the exact solution at one time. Ratings are in the order of the
// waves.
pub data Scorecard { time: F64, exact_ratings: List<Rating>, methods: List<Score> }

pub data Score { errors: State, ratings: List<Rating> }

// The watches on one wall, in the setup's order of methods.
pub data Wall { side: Side, cell: Int, watches: List<Watch> }

pub type Results {
  pub readonly setup: Setup,
  pub readonly pattern: Frozen<Pattern>,
  pub readonly probes: List<Snapshot> = [],   // the probes' cells, at each reported time
  pub readonly profile: Snapshot? = none,     // every cell, at the last reported time
  pub readonly scorecard: Scorecard? = none,  // at the last reported time that allows one
  pub readonly walls: List<Wall> = [],
  pub readonly sketches: List<Sketch> = [],  // in the setup's order of pictures
  pub readonly stop: Stop? = none,
}
  claim every snapshot in @probes { is_withheld_in_time(snapshot, @pattern) }
  claim if @profile is some(snapshot) { is_withheld_in_time(snapshot, @pattern) }
  claim every drawn in @sketches { sketch.is_withheld_in_time(drawn.content, @pattern) }
  claim if @scorecard is some(card) { card.time < @pattern.cutoff }
  claim if @scorecard is some(card) { spares_weak_waves(card, @pattern.waves) }

  // If any time after the start can be scored, the last one is.
  claim every snapshot in @probes {
    if snapshot.step > 0 and snapshot.time < @pattern.cutoff {
      @scorecard is some(card) and snapshot.time <= card.time
    }
  }

spec fn is_withheld_in_time(snapshot: Snapshot, pattern: Pattern) -> Bool {
  (snapshot.exact is not none) == (snapshot.time < pattern.cutoff)
}

spec fn spares_weak_waves(card: Scorecard, waves: [Wave]) -> Bool {
  are_fair(card.exact_ratings, waves)
    and every score in card.methods { are_fair(score.ratings, waves) }
}

// A weak wave has no figures, and no other is called weak.
spec fn are_fair(ratings: [Rating], waves: [Wave]) -> Bool {
  ratings.size == waves.size and every index, rating in ratings {
    rating is :unmeasurable or (rating is :weak) == measure.is_dwarfed(waves[index], waves)
  }
}

// The steps are numbered and timed in order. A step that stalled has the time of the one before it.
spec fn is_all_before(results: Results, stop: Stop) -> Bool {
  (every snapshot in results.probes { snapshot.step < stop.step and precedes(snapshot.time, stop) })
    and (if results.profile is some(snapshot) {
      snapshot.step < stop.step and precedes(snapshot.time, stop)
    })
    and (if results.scorecard is some(card) { precedes(card.time, stop) })
    and (every drawn in results.sketches {
      drawn.steps_seen == stop.step
        and precedes(drawn.time, stop)
        and if drawn.content is :plot(time, _) { precedes(time, stop) }
    })
    and every wall in results.walls {
      every watch in wall.watches { precedes(watch.latest.time, stop) }
    }
}

spec fn precedes(time: F64, stop: Stop) -> Bool {
  if stop.reason is :stalled { time <= stop.time } else { time < stop.time }
}

spec fn is_all_up_to(results: Results, time: F64, step: Int) -> Bool {
  (every snapshot in results.probes { snapshot.step <= step and snapshot.time <= time })
    and (if results.profile is some(snapshot) { snapshot.step <= step and snapshot.time <= time })
    and (if results.scorecard is some(card) { card.time <= time })
    and every wall in results.walls {
      every watch in wall.watches { watch.latest.time <= time }
    }
}

spec fn has_lasted(results: Results, duration: F64) -> Bool {
  results.profile is some(snapshot) and not (snapshot.time < duration)
}

spec fn has_drawn_to_end(results: Results) -> Bool {
  results.profile is some(last) and have_seen(results.sketches, last.time, last.step)
}

// Every sketch has seen each step up to this one.
spec fn have_seen(sketches: [Sketch], time: F64, step: Int) -> Bool {
  every drawn in sketches { drawn.steps_seen == step + 1 and drawn.time == time }
}

// A run that stops still has results, for the reported times that it reached.
pub fn conduct(setup: Setup) -> Results {
  claim if succeeds {
    identical(result.setup, setup) and exact.is_pattern_of(result.pattern, setup)
  }

  claim if succeeds and result.stop is some(stop) { is_all_before(result, stop) }
  claim if succeeds and result.stop is none { result.probes.size == setup.reports + 1 }
  claim if succeeds and result.stop is none { has_lasted(result, setup.duration) }
  claim if succeeds and result.stop is none { has_drawn_to_end(result) }

  var results = Results { setup, pattern: Frozen.of(Pattern(setup)) }
  results.run_to_end() catch stop { results.stop = stop }
  results
}

// Returns each method's reflections at one of the walls.
pub fn Results.reflections_at(self, wall: Wall) -> List<List<Reflection>> {
  wall.watches.map(watch => reflections.find(watch, @pattern.waves))
}

fn Results.run_to_end(edit self) {
  proved require @probes.is_empty()
    and @profile is none
    and @scorecard is none
    and @walls.is_empty()
    and @sketches.is_empty()

  claim identical(@setup, old @setup) and identical(@stop, old @stop)
  claim identical(@pattern, old @pattern)

  // The first step that fails is the last that's tried, and its stop is the one that's kept.
  claim before Run.step_toward(_, _) { not Run.step_toward failed _ }
  claim if succeeds { Run.step_toward never failed _ }
  claim if fails stop {
    every Run.step_toward(_, _) failed cause { identical(cause, stop) }
  }

  claim if fails stop { is_all_before(self, stop) }
  claim if succeeds {
    @probes.size == @setup.reports + 1
      and has_lasted(self, @setup.duration)
      and has_drawn_to_end(self)
  }

  var run = Run(@setup, @pattern.waves)
  @walls = watch_walls(run)
  var sketchers = sketch.start(run, @pattern)
  @record(run)
  for report in 1..=@setup.reports {
    // Nothing that's kept is ahead of the run, which a failed step leaves where it was.
    invariant is_all_up_to(self, run.time, run.steps)

    // No picture has missed a step.
    invariant are_following(sketchers, run, @pattern)

    target = @setup.report_time(report)
    while run.time < target {
      earlier = run.step_toward(target) catch stop {
        @finish_sketches(sketchers, run)
        fail stop
      }

      for edit wall in @walls { wall.observe(run) }
      for edit sketcher in sketchers { sketcher.observe(earlier, run) }
    }

    @record(run)
  }

  @finish_sketches(sketchers, run)
}

// Every sketcher has seen each step of the run so far.
spec fn are_following(sketchers: [Sketcher], run: Run, pattern: Pattern) -> Bool {
  every sketcher in sketchers {
    sketcher.steps_seen == run.steps + 1
      and sketcher.time == run.time
      and sketch.goes_by(sketcher, pattern)
  }
}

fn Results.finish_sketches(edit self, take sketchers: List<Sketcher>, run: Run) {
  proved require are_following(sketchers, run, @pattern)

  claim identical(self, Results { ..old self, sketches: @sketches })
  claim have_seen(@sketches, run.time, run.steps)

  @sketches = []
  for sketcher in take sketchers { @sketches.push(sketcher.finish(run)) }
}

fn watch_walls(run: Run) -> List<Wall> {
  claim every wall in result {
    every watch in wall.watches { watch.latest.time == 0.0 }
  }

  setup = run.setup
  Side.all.filter(side => setup.end(side) is :wall).map(side => {
    cell = if side is :left { 0 } else { setup.grid.cells - 1 }
    watches = run.lanes.map(lane => Watch(setup.gas, setup.grid, lane.states[cell]))
    Wall { side, cell, watches }
  })
}

fn Wall.observe(edit self, run: Run) {
  claim if every watch in old @watches { watch.latest.time <= run.time } {
    every watch in @watches { watch.latest.time <= run.time }
  }

  for method, lane in run.lanes { @watches[method].observe(run.time, lane.states[@cell]) }
}

fn Results.record(edit self, run: Run) {
  proved require is_all_up_to(self, run.time, run.steps) and run.time >= 0.0

  claim identical(@setup, old @setup) and identical(@stop, old @stop)
  claim identical(@pattern, old @pattern)
  claim identical(@sketches, old @sketches)
  claim @probes.size == old @probes.size + 1
  claim is_all_up_to(self, run.time, run.steps)
  claim @profile is some(snapshot) and is_picture_of(snapshot, run)
  claim @profile is some(snapshot) and identical(snapshot.exact, @pattern.cells_at(run.time))

  // Each probe reads one cell, which is the same in every method and in the exact solution.
  claim @profile is some(snapshot) and every probe, position in @setup.probes {
    reads_cell(@probes[@probes.size - 1], probe, snapshot, @setup.grid.cell_at(position))
  }

  profile = Snapshot {
    time: run.time,
    step: run.steps,
    methods: run.lanes.map(lane => lane.states),
    exact: @pattern.cells_at(run.time),
  }

  if profile.exact is some(exact) and profile.step > 0 {
    @scorecard = score(@pattern, profile, exact)
  }

  @probes.push(profile.only(@setup.probes.map(position => @setup.grid.cell_at(position))))
  @profile = profile
}

spec fn is_picture_of(snapshot: Snapshot, run: Run) -> Bool {
  snapshot.time == run.time
    and snapshot.step == run.steps
    and snapshot.methods.size == run.lanes.size
    and every method, lane in run.lanes { identical(snapshot.methods[method], lane.states) }
}

spec fn reads_cell(probes: Snapshot, probe: Int, profile: Snapshot, cell: Int) -> Bool {
  probes.time == profile.time
    and probes.methods.size == profile.methods.size
    and (every method, states in profile.methods {
      identical(probes.methods[method].get(probe), states.get(cell))
    })
    and identical(probes.exact?.get(probe), profile.exact?.get(cell))
}

fn score(pattern: Pattern, profile: Snapshot, exact: [State]) -> Scorecard {
  claim result.time == profile.time or profile.time.is_nan()
  claim spares_weak_waves(result, pattern.waves)

  sites = measure.find_sites(pattern.grid, pattern.waves, profile.time)
  weak = measure.find_weak(pattern.waves)
  Scorecard {
    time: profile.time,
    exact_ratings: ratings(sites, weak, exact),
    methods: profile.methods.map(cells => {
      Score { errors: measure.mean_errors(cells, exact), ratings: ratings(sites, weak, cells) }
    }),
  }
}

fn ratings(sites: [Site?], weak: [Bool], cells: [State]) -> List<Rating> {
  List.filled_by(sites.size, wave => measure.rate(sites[wave], weak[wave], cells))
}

fn Snapshot.only(self, cells: [Int]) -> Snapshot {
  Snapshot {
    time: @time,
    step: @step,
    methods: @methods.map(states => cells.map(cell => states[cell])),
    exact: @exact.map(states => cells.map(cell => states[cell])),
  }
}
