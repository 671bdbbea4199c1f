// Compares a picture's marks with another picture at several shifts at once, one in each lane of a
// vector. That rules out nearly every shift quickly, and leaves the rest for an exact count.

part of likeness

const lanes = 8

// The first lane's offset, when the last lane's can be any Offset.
type Shift = Int where -max_offset - lanes < it <= max_offset

// A color as the screen shows it, with 10 bits for each channel, so that one subtraction compares
// all three.
type Spread = u32

// A picture as the screen shows it. Each row has a vector's width of background at both ends, so
// that a vector can hang over an edge.
type Canvas { width: Extent, height: Extent, pixels: List<Spread> }
  where pixels.size == (width + 2 * lanes) * height

fn Distinctness.canvas(self, format: Format, picture: Picture) -> Canvas {
  claim @is_canvas_of(format, result, picture)

  stride = picture.width + 2 * lanes
  pixels = List.filled_by(stride * picture.height, at => {
    spread(format.shown(@color_at(picture, at % stride - lanes, at / stride)))
  })

  Canvas { width: picture.width, height: picture.height, pixels }
}

// The colors from x and y to the right. Away from the picture, the first row's border stands in.
inline fn Canvas.run_at(self, x: Int, y: Int) -> [Spread] {
  is_near = -lanes <= x <= @width and 0 <= y < @height
  start = if is_near { y * (@width + 2 * lanes) + x + lanes } else { 0 }
  @pixels[start..start + lanes]
}

// Whether enough of these marks clearly differ from `other`, if they're moved `down`, and
// `right` plus each lane's number.
simd fn Distinctness.differ_in_all_lanes(
  self,
  marks: [Mark],
  other: Canvas,
  right: Shift,
  down: Shift,
) -> Bool {
  require marks.size <= u32.max_value()
  claim if result {
    every lane in 0..lanes {
      @apart_in_lane(marks, other, right, down, lane) >= @min_pixels
    }
  }

  needed = u32.of(@min_pixels) else return false
  var differing = [u32(0); lanes]
  for index, mark in marks {
    invariant every lane in 0..lanes { differing[lane] <= index }
    invariant every lane in 0..lanes {
      differing[lane] <= @apart_in_lane(marks[..index], other, right, down, lane)
    }

    run = other.run_at(mark.x + right, mark.y + down)
    for lane in 0..lanes {
      differing[lane] += u32(are_apart(mark.shown, run[lane], @min_contrast))
    }

    // Testing this takes about as long as a mark does.
    if index % 16 == 15 and differing.all(count => count >= needed) { return true }
  }

  differing.all(count => count >= needed)
}

fn spread(color: Color) -> Spread {
  (u32(color.red) << 20) | (u32(color.green) << 10) | u32(color.blue)
}

// Whether some channel differs by at least `contrast`. Adding 512 less that to a channel's
// difference sets its top bit just if it does, and never borrows from the next channel.
inline fn are_apart(a: Spread, b: Spread, contrast: Contrast) -> Bool {
  ones = spread(Color(1, 1, 1))
  bias = u32(512 - contrast) * ones
  (((a +% bias -% b) | (b +% bias -% a)) & (512 * ones)) != 0
}

spec fn Distinctness.is_canvas_of(self, format: Format, canvas: Canvas, picture: Picture) -> Bool {
  stride = picture.width + 2 * lanes
  canvas.width == picture.width
    and canvas.height == picture.height
    and every at, pixel in canvas.pixels {
      pixel == spread(format.shown(@color_at(picture, at % stride - lanes, at / stride)))
    }
}

spec fn Distinctness.apart_in_lane(
  self,
  marks: [Mark],
  other: Canvas,
  right: Shift,
  down: Shift,
  lane: Int,
) -> Int {
  require 0 <= lane < lanes

  marks.count(
    mark => are_apart(mark.shown, other.run_at(mark.x + right, mark.y + down)[lane], @min_contrast)
  )
}
