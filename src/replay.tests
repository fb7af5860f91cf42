// Steps a run by hand, for the tests to compare with. It keeps every step, and is written apart
// from the loop in experiment.stet so that one slip can't change both.
import ./lockstep { Run, Stop }
import ./setup { Setup }
import ./waves

pub data Replay {
  steps: List<Run>,     // step 0, and each good step after it
  reported: List<Run>,  // those that are at a reported time
  stop: Stop?,
}

pub fn start(tube: Setup) -> Run { Run(tube, waves.identify(tube)) }

pub fn Replay.new(tube: Setup) -> Replay {
  var run = start(tube)
  var steps: List<Run> = [run], reported: List<Run> = [run]
  for report in 1..=tube.reports {
    target = F64(report) / F64(tube.reports) * tube.duration
    while run.time < target {
      _ = run.step_toward(target) catch stop { return Replay { steps, reported, stop } }
      steps.push(run)
    }

    reported.push(run)
  }

  Replay { steps, reported, stop: none }
}

// Takes a step of all but the full length that the Courant number allows, and returns the run as it
// was before. The target is too far off to shorten the step much, and too near to stall the run.
pub fn take_full_step(edit run: Run) -> Run { run.step_toward(run.time + 1000.0) }
