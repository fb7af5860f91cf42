// The cutoff comes from dividing gaps by speeds. These lemmas check it the other way, by how far
// the waves have gone. They follow every rounding, which needs limits on the numbers.
part of exact

spec fn is_moderate(value: F64) -> Bool { value == 0.0 or 1e-12 <= value.abs() <= 1e12 }

spec fn is_moderate_wave(grid: Grid, wave: Wave, margin: Margin) -> Bool {
  -1e12 <= grid.start <= wave.origin <= grid.finish <= 1e12
    and grid.finish - grid.start >= 1e-12
    and is_moderate(wave.left_speed)
    and is_moderate(wave.right_speed)
    and wave.left_speed <= wave.right_speed
    and 0.0 <= margin.speed <= 1e12
}

pub proof fn stays_inside(grid: Grid, wave: Wave, margin: Margin, time: F64) {
  require is_moderate_wave(grid, wave, margin), covers(margin, grid, wave), 0.0 <= time <= 1e24

  claim if time < left_arrival(grid, wave, margin) {
    -wave.left_speed * time < wave.origin - grid.start
  }

  claim if time < right_arrival(grid, wave, margin) {
    wave.right_speed * time < grid.finish - wave.origin
  }
}

pub proof fn stay_apart(grid: Grid, left: Wave, right: Wave, margin: Margin, time: F64) {
  require is_moderate_wave(grid, left, margin), covers(margin, grid, left)
  require is_moderate_wave(grid, right, margin), covers(margin, grid, right)
  require left.origin < right.origin, 0.0 <= time <= 1e24

  claim if time < meeting(left, right, margin) { left.right_edge(time) <= right.left_edge(time) }
}

// Until the time that a margin gives, even a wave that is nearer and faster by half of that margin
// has some of its gap left.
pub proof fn gap_stays_open(gap: F64, speed: F64, margin: Margin, time: F64) {
  require 1e-15 <= gap <= 1e15, 1e-15 <= speed <= 1e15, 0.0 <= time <= 1e30
  require 4e-16 * gap <= margin.gap <= 1e15, 5e-13 * speed <= margin.speed <= 1e15

  claim if time < time_to_close(gap, speed, margin) {
    (speed + 0.5 * margin.speed) * time < gap - 0.5 * margin.gap
  }
}

// A small margin costs little: the comparison goes on until the wave has all but arrived.
pub proof fn gap_is_nearly_closed(gap: F64, speed: F64, margin: Margin) {
  require 1e-15 <= gap <= 1e15, 1e-15 <= speed <= 1e15
  require 0.0 <= margin.gap <= 1e-7 * gap, 0.0 <= margin.speed <= 1e-7 * speed

  claim speed * time_to_close(gap, speed, margin) >= 0.999999 * gap
}
