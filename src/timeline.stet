// When each step is on screen, in milliseconds from the start of the animation's loop.
import ./piano { Piano }
import ./steps { Step }

pub const opening_hold = 1000
pub const closing_hold = 2500
const reading_pause = 700

// The piano's fastest point goes about 125 cm a second, but each move stays easy to watch.
const ms_per_cm = 8.0
const quickest_move = 900
const slowest_move = 3500

// The instruction appears at `shown`, and the piano moves steadily from `begins` until `ends`.
pub data Clip { step: Step, shown: Int, begins: Int, ends: Int }

pub fn clips_of(piano: Piano, steps: [Step]) -> List<Clip> {
  // Each step has one clip, in which it moves. They play in order, with no gap or overlap.
  claim result.size == steps.size
  claim every i, clip in result {
    identical(clip.step, steps[i])
      and clip.shown < clip.begins < clip.ends
      and clip.shown == (if i == 0 { opening_hold } else { result[i - 1].ends })
  }

  var clips = List<Clip>()
  for step in steps {
    shown = last_move_ends(clips)
    travel = step.move.travel(piano.footprint(step.from.stance))
    duration = (travel * ms_per_cm).to_int_clamped(quickest_move, slowest_move)
    begins = shown + reading_pause
    clips.push(Clip { step, shown, begins, ends: begins + duration })
  }

  clips
}

pub fn last_move_ends(clips: [Clip]) -> Int { clips.last()?.ends else opening_hold }

// When a fraction of the clip's move has been made.
pub fn Clip.time_at(self, fraction: F64) -> Int {
  @begins + (F64(@ends - @begins) * fraction).round().to_int_clamped(0, @ends - @begins)
}
