// Decides which pulse is heard in a mark. It's a guess, unless the taps are steady.
import ./guess { guess_pulse }
import ./mark { Mark }
import ./pulse { Pulse }
import ./rhythm { choose_meter, nearest_step }
import ./steady
import ./triangle { is_triangle }

pub fn find_pulse(mark: Mark) -> Pulse {
  require mark.taps.size > 0
  claim never panics
  claim terminates
  claim result.positions.size == mark.taps.size

  // The taps stay in the order that they were drawn.
  claim result.positions.first() == 0 and result.positions == result.positions.sorted()

  // Nor are they squeezed together. Two that are a period apart are at least half a pulse apart.
  claim result.keeps_apart(mark.taps.map(tap => tap.ms))

  // Steady runs fall in twos, and each tap has a step to itself, unless they go round in triangles.
  claim if steady.are_steady_runs(mark.taps.map(tap => tap.ms)) and not is_triangle(mark) {
    choose_meter(result.positions) == :twos and every i in 1..mark.taps.size {
      nearest_step(result.positions[i - 1], :twos) < nearest_step(result.positions[i], :twos)
    }
  }

  guessed = guess_pulse(mark)
  if mark.taps.size == 1 or is_triangle(mark) { return guessed }
  steady.even_out(guessed, mark.taps.map(tap => tap.ms))
}

// A figure that isn't a triangle has the same pulse as any other whose taps come at the same times,
// such as a zigzag.
pub proof fn only_a_triangle_is_heard_by_its_shape(figure: Mark, other: Mark) {
  require figure.taps.size > 0 and not is_triangle(figure) and not is_triangle(other)
  require figure.taps.map(tap => tap.ms) == other.taps.map(tap => tap.ms)
  claim find_pulse(figure) == find_pulse(other)
}
