// A whole picture has to be unlike the unknown pattern. An operator sees every pixel, essential or
// not, and knows the pattern wherever its squares start.

part of likeness

// Enough pixels clearly differ from the unknown pattern, wherever its squares start.
spec fn Distinctness.whole_is_unlike_pattern(self, format: Format, picture: Picture) -> Bool {
  every down in 0..unknown_period {
    every right in 0..unknown_period {
      @whole_differences(format, picture, right, down, picture.pixels.size) >= @min_pixels
    }
  }
}

// How many of the first `count` pixels clearly differ from the pattern, if it's shifted this far.
spec fn Distinctness.whole_differences(
  self,
  format: Format,
  picture: Picture,
  right: Int,
  down: Int,
  count: Int,
) -> Int {
  require 0 <= right < unknown_period, 0 <= down < unknown_period

  range_list(0, count).count(at => {
    at < picture.pixels.size
      and @tells_apart(
        format,
        picture.pixels[at],
        unknown_color(at % picture.width + right, at / picture.width + down),
      )
  })
}

fn Distinctness.whole_resembles_pattern(self, format: Format, picture: Picture) -> Bool {
  claim result == not @whole_is_unlike_pattern(format, picture)

  for down in 0..unknown_period {
    for right in 0..unknown_period {
      if @whole_resembles_pattern_at(format, picture, right, down) { return true }
    }
  }

  false
}

fn Distinctness.whole_resembles_pattern_at(
  self,
  format: Format,
  picture: Picture,
  right: Int,
  down: Int,
) -> Bool {
  require 0 <= right < unknown_period, 0 <= down < unknown_period
  claim result
    == (@whole_differences(format, picture, right, down, picture.pixels.size) < @min_pixels)

  var differing = 0
  for at, color in picture.pixels {
    invariant differing == @whole_differences(format, picture, right, down, at)
    invariant differing < @min_pixels

    (x, y) = (at % picture.width, at / picture.width)
    differing += Int(@tells_apart(format, color, unknown_color(x + right, y + down)))
    if differing >= @min_pixels { return false }
  }

  true
}
