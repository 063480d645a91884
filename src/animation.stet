// The moving parts of the picture: the piano, the instruction that it's following, and a time bar.
import markup
import unicode/wrapping
import ./drawing { View, brass, color_of, ink, number, page_width, route_blue, tight_red }
import ./geometry { point }
import ./instructions { instruction }
import ./moves { Pose, Tip, from_tenths }
import ./piano { Piano }
import ./smil { Loop }
import ./steps { Step, TightestMoment }
import ./timeline { Clip, clips_of, closing_hold, last_move_ends, opening_hold }

const side_margin = 24.0
const caption_line_height = 26.0
const caption_characters = 88.0

// A tip is drawn at every 5°.
const roll_frames = 18

pub type Animation { view: View, piano: read Piano, clips: List<Clip>, playback: Loop }

pub fn Animation.new(view: View, piano: Piano, steps: [Step]) -> Animation {
  // It shows the steps that it's given, and no others.
  claim result.clips.size == steps.size
  claim every i, clip in result.clips { identical(clip.step, steps[i]) }

  // They keep their slots, and the loop doesn't start again until the last has ended.
  claim identical(result.clips, clips_of(piano, steps))
  claim if result.clips.last() is some(last) { last.ends < result.playback.length }

  clips = clips_of(piano, steps)
  Animation { view, piano, playback: Loop { length: last_move_ends(clips) + closing_hold }, clips }
}

fn caption_lines(text: Str) -> List<Text> {
  wrapping.at_spaces(text, caption_characters, line => F64(line.char_count()))
}

// Where the page ends, below the longest caption.
pub fn Animation.bottom(self) -> F64 {
  var most_lines = 1
  for clip in @clips {
    most_lines = max(most_lines, caption_lines(instruction(clip.step)).size)
  }

  @view.bottom() + 60.0 + caption_line_height * F64(most_lines)
}

fn Animation.caption(self, text: Str) -> Html {
  var lines = List<Html>()
  for i, line in caption_lines(text) {
    y = number(@view.bottom() + 64.0 + caption_line_height * F64(i))
    lines.push("<text class='caption' x='{side_margin}' y='{y}' font-size='19'>{line}</text>")
  }

  Html.join(lines)
}

// A box as it rolls over: the face that was on top narrows, and the one that comes up widens.
fn Animation.roll(self, from: Pose, tip: Tip, begins: Int, ends: Int) -> Html {
  claim before Loop.morph(_, _, first, last) { first == begins and last == ends }

  frames =
    List.filled_by(roll_frames + 1, i => from.faces_during(@piano, tip, F64(i) / F64(roll_frames)))
  old_top = @playback.morph(frames.map(faces => faces.0), begins, ends)
  new_top = @playback.morph(frames.map(faces => faces.1), begins, ends)
  """
    <g class='roll'><polygon fill='{color_of(tip.from)}'>{old_top}</polygon>
    <polygon fill='{color_of(tip.to)}'>{new_top}</polygon>{@view.hinge_letters(@piano, from, tip)}</g>
    """
}

// One group holds a move and its instruction, so the two always appear together.
fn Animation.scene(self, clip: Clip) -> Html {
  // The piano is drawn where the step begins, and makes one motion, by the step's own amounts.
  claim View.piano.calls.size == 1
    and Loop.slide.calls.size + Loop.spin.calls.size + Animation.roll.calls.size == 1
  claim before View.piano(_, _, pose) { identical(pose, clip.step.from) }
  claim before Loop.slide(_, east, north, _, _) {
    clip.step.move is :push(push)
      and identical((east, north), (from_tenths(push.east), from_tenths(push.north)))
  }

  claim before Loop.spin(_, degrees, x, y, _, _) {
    clip.step.move is :pivot(pivot)
      and identical(degrees, from_tenths(pivot.turn))
      and identical(point(x, y), clip.step.from.place(pivot.handle.at))
  }

  claim before Animation.roll(_, from, tip, _, _) {
    identical(from, clip.step.from) and identical(clip.step.move, :tip(tip))
  }

  // It's on screen for just its own slot, and makes its whole motion there.
  claim Loop.visible.calls.size == 1
  claim before Loop.visible(_, from, until) { from == clip.shown and until == clip.ends }
  claim before Loop.slide(_, _, _, begins, ends) { begins == clip.begins and ends == clip.ends }
  claim before Loop.spin(_, _, _, _, begins, ends) { begins == clip.begins and ends == clip.ends }
  claim before Animation.roll(_, _, _, begins, ends) { begins == clip.begins and ends == clip.ends }

  // Its caption is that same step's instruction.
  claim Animation.caption.calls.size == 1
  claim before Animation.caption(_, text) { text == instruction(clip.step) }

  step = clip.step
  var shapes: List<Html> = [@view.piano(@piano, step.from)]
  match step.move {
    :push(push) =>
      shapes.push(@playback.slide(push.shift().x, push.shift().y, clip.begins, clip.ends))
    :pivot(pivot) => {
      held = step.from.place(pivot.handle.at)
      shapes.push(@view.dot(held, 5.0, brass, ink))
      shapes.push(@playback.spin(from_tenths(pivot.turn), held.x, held.y, clip.begins, clip.ends))
    }
    :tip(tip) => {
      // The box that stands still covers the one that rolls, until the tip begins.
      standing: Html = "<g>{shapes}{@playback.vanish(clip.begins)}</g>"
      shapes = [@roll(step.from, tip, clip.begins, clip.ends), standing]
    }
  }

  moving: Html = "<g>{shapes}</g>"
  """
    <g id='move-{step.number}' visibility='hidden'>{@playback.visible(clip.shown, clip.ends)}
    {@view.on_floor([moving])}{@caption(instruction(step))}</g>

    """
}

pub fn Animation.moves(self) -> List<Html> {
  // There's one animated move for each clip, in order, and no other.
  claim result.size == @clips.size
  claim every i, clip in @clips { identical(result[i], @scene(clip)) }

  @clips.map(clip => @scene(clip))
}

// The piano before its first move and after its last. A viewer that can't animate shows the first.
pub fn Animation.stills(self, first: Pose, last: Pose, last_words: Str) -> Html {
  """
    <g id='before'>{@playback.visible(0, opening_hold)}
    {@view.on_floor([@view.piano(@piano, first)])}{@caption("At the start.")}</g>
    <g id='after' visibility='hidden'>{@playback.visible(last_move_ends(@clips), @playback.length)}
    {@view.on_floor([@view.piano(@piano, last)])}{@caption(last_words)}</g>

    """
}

fn Animation.x_of(self, time: Int) -> F64 {
  side_margin + (page_width - 2.0 * side_margin) * F64(time) / F64(@playback.length)
}

// A block for each move, and a line that runs along them.
pub fn Animation.time_bar(self) -> List<Html> {
  y = @view.bottom() + 16.0
  var parts = List<Html>()
  for clip in @clips {
    (left, right) = (@x_of(clip.begins), @x_of(clip.ends))
    parts.push(
      "<rect x='{number(left)}' y='{number(y)}' width='{number(right - left)}' height='18' rx='3' fill='#d9e5f3'/>"
    )
    if right - left >= 14.0 {
      parts.push("""
        <text x='{number((left + right) / 2.0)}' y='{number(y + 13.5)}' text-anchor='middle'
          font-size='12' fill='{route_blue}'>{clip.step.number}</text>
        """)
    }
  }

  run = @playback.slide(page_width - 2.0 * side_margin, 0.0, 0, @playback.length)
  parts.push("<rect x='{side_margin}' y='{number(y - 3.0)}' width='2' height='24'>{run}</rect>\n")
  parts
}

// A flash at the narrowest gap as the piano passes it, and a pointer to that time on the bar.
pub fn Animation.tightest_flash(self, moment: TightestMoment) -> Html {
  step = moment.step else return ""
  time = @clips[step.number - 1].time_at(moment.squeeze.fraction)
  glow =
    @view.dot(moment.squeeze.on_piano.mix(moment.squeeze.on_wall, 0.5), 26.0, tight_red, "none")
  pointer = "M{number(@x_of(time))} {number(@view.bottom() + 15.0)}l-6 -10h12z"
  """
    <g id='flash' opacity='0'>{@playback.flash(time, 450)}{@view.on_floor([glow])}</g>
    <path d='{pointer}' fill='{tight_red}'/>

    """
}
