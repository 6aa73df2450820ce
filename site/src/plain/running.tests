// For tests that let time pass on the plain.
import ./clock { ticks_per_second }
import ./world { World }

pub fn run(edit plain: World, seconds: Int) { run_ticks(edit plain, seconds * ticks_per_second) }

pub fn run_ticks(edit plain: World, ticks: Int) {
  for _ in 0..ticks { plain.step() }
}
