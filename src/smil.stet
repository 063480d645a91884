// SVG's animation elements, all on one repeating loop. Times are milliseconds into that loop.
//
// `markup` doesn't let values into these elements, so they're written with `any_html`. That's safe
// because this module is given only numbers, and package.stet lets no other module do it.
import markup
import ./geometry { Point }

pub data Loop { length: Int } where length > 0

fn Loop.timing(self, times: [Int]) -> Text {
  key_times = times.map(time => (F64(time) / F64(@length)).to_fixed(8)).join(";")
  "keyTimes='0;{key_times};1' dur='{@length}ms' repeatCount='indefinite'"
}

// Shows the element that holds it from one time until another.
pub fn Loop.visible(self, from: Int, until: Int) -> Html {
  before = if from == 0 { "visible" } else { "hidden" }
  after = if until == @length { "visible" } else { "hidden" }
  markup.any_html(
    "<animate attributeName='visibility' calcMode='discrete' "
      + "values='{before};visible;{after};{after}' {@timing([from, until])}/>"
  )
}

fn Loop.transform(self, kind: Str, rest: Str, moved: Str, begins: Int, ends: Int) -> Html {
  markup.any_html(
    "<animateTransform attributeName='transform' type='{kind}' "
      + "values='{rest};{rest};{moved};{moved}' {@timing([begins, ends])}/>"
  )
}

// Moves the element steadily along a straight line.
pub fn Loop.slide(self, x: F64, y: F64, begins: Int, ends: Int) -> Html {
  @transform("translate", "0 0", "{x} {y}", begins, ends)
}

// Turns the element steadily around a point, so that it follows true arcs between frames.
pub fn Loop.spin(self, degrees: F64, x: F64, y: F64, begins: Int, ends: Int) -> Html {
  center = "{x.round_to(4)} {y.round_to(4)}"
  @transform("rotate", "0 {center}", "{degrees} {center}", begins, ends)
}

// Takes a polygon through these outlines, at even times.
pub fn Loop.morph(self, outlines: [List<Point>], begins: Int, ends: Int) -> Html {
  require outlines.size >= 2

  last = outlines.size - 1
  values =
    outlines.map(outline => outline.map(at => "{at.x.round_to(4)},{at.y.round_to(4)}").join(" "))
  times = List.filled_by(outlines.size, i => begins + (ends - begins) * i / last)
  markup.any_html(
    "<animate attributeName='points' values='{values[0]};{values.join(";")};{values[last]}' {@timing(times)}/>"
  )
}

// Hides the element from this time on.
pub fn Loop.vanish(self, at: Int) -> Html {
  markup.any_html(
    "<animate attributeName='opacity' calcMode='discrete' values='1;0;0' {@timing([at])}/>"
  )
}

// Fades the element in and out again, so that it's brightest at this time.
pub fn Loop.flash(self, at: Int, fade: Int) -> Html {
  require fade <= at <= @length - fade

  markup.any_html(
    "<animate attributeName='opacity' values='0;0;0.6;0;0' {@timing([at - fade, at, at + fade])}/>"
  )
}
