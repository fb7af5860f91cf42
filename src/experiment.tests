import ./samples { is_close_state, setup_of, sod, state }

const long_sod = sod.replace("time 0.2", "time 0.4")

test "probes are read at evenly spaced times, and have exact values until the horizon" {
  results = conduct(setup.parse(long_sod + "cells 50\nreports 4\nprobe 0.75\nprobe 0"))
  expect results.stop is none
  expect results.probes.map(snapshot => snapshot.time.round_to(9)) == [0.0, 0.1, 0.2, 0.3, 0.4]
  expect results.probes.map(snapshot => snapshot.exact is not none)
    == [true, true, true, false, false]

  exact = results.probes[2].exact else panic("that's before the horizon")
  expect is_close_state(exact[0], state(0.26557, 0.92745, 0.30313), 1e-5)
  expect is_close_state(exact[1], state(1.0, 0.0, 1.0), 1e-15)
}

test "a probe reads the same cell in every method" {
  results = conduct(setup.parse(sod + "cells 50\nprobe 0.75\nprobe 1"))
  profile = results.profile else panic("the run finished")
  for method, states in profile.methods {
    expect results.probes[10].methods[method] == [states[37], states[49]]
  }
}

test "a run that stops keeps only what came before" {
  results = conduct(setup.parse(sod + "cells 50\ncourant 2\nreports 4\nprobe 0.5"))
  stop = results.stop else panic("that Courant number is unstable")
  expect results.probes.size < 5
  expect results.probes.all(snapshot => snapshot.step < stop.step and snapshot.time < stop.time)
}

fn scorecard(text: Str) -> Scorecard {
  conduct(setup.parse(text)).scorecard else panic("there should be a comparison")
}

fn Score.shape(self, wave: Int) -> Shape { @shapes[wave] else panic("it should be measured") }

test "the methods are scored at the last reported time before the horizon" {
  expect scorecard(long_sod + "cells 50\nreports 4").time == 0.2
  expect conduct(setup.parse(long_sod + "cells 50\nreports 1")).scorecard is none
}

test "on Sod's tube, the methods rank as the textbooks say" {
  methods = scorecard(sod).methods
  [friedrichs, hll, godunov, wendroff, muscl] = methods[..] else panic("there are five methods")
  ranked = [muscl, godunov, hll, friedrichs]
  (contact, shock) = (1, 2)
  expect ranked.map(score => score.errors.density).is_sorted()
  expect ranked.map(score => score.shape(contact).width).is_sorted()
  expect ranked.all(score => score.shape(shock).width < score.shape(contact).width)
  expect ranked.all(score => score.shape(shock).overshoot < 0.01)
  expect wendroff.shape(shock).overshoot > 0.1
}

test "Godunov keeps a contact at rest sharp, and HLL doesn't" {
  states = [state(1.0, 0.0, 1.0), state(2.0, 0.0, 1.0)]
  results = conduct(setup_of(states, "ends wall wall\ntime 1\ncells 100\nmethods godunov hll"))
  card = results.scorecard else panic("no wave moves")
  expect card.methods[0].errors.density == 0.0 and card.methods[0].shape(0).width == 0
  expect card.methods[1].shape(0).width > 10
}
