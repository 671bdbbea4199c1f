// Each 8 by 8 patch of a picture has to be unlike the unknown pattern. An operator would read such
// a patch as unknown, however different the rest of the picture is.

part of likeness

spec fn Distinctness.separates_patches(self, format: Format, symbol: Symbol) -> Bool {
  every face in symbol.faces { @patches_are_unlike_pattern(format, face.picture) }
}

// In each 8 by 8 patch, 16 pixels clearly differ from the pattern, wherever its squares start.
// This and the specs under it spell their numbers out, as a check on the constants that follow.
spec fn Distinctness.patches_are_unlike_pattern(self, format: Format, picture: Picture) -> Bool {
  every top in 0..=picture.height - 8 {
    every left in 0..=picture.width - 8 { @patch_is_unlike_pattern(format, picture, left, top) }
  }
}

spec fn Distinctness.patch_is_unlike_pattern(
  self,
  format: Format,
  picture: Picture,
  left: Int,
  top: Int,
) -> Bool {
  opaque

  every shift in 0..64 { @patch_differences(format, picture, left, top, shift) >= 16 }
}

// How many of a patch's pixels clearly differ from the pattern, if that's shifted
// `shift % 8` across and `shift / 8` down.
spec fn Distinctness.patch_differences(
  self,
  format: Format,
  picture: Picture,
  left: Int,
  top: Int,
  shift: Int,
) -> Int {
  range_list(0, 64).count(at => @patch_differs_at(format, picture, left, top, shift, at))
}

// `at` counts the patch's pixels, row by row.
spec fn Distinctness.patch_differs_at(
  self,
  format: Format,
  picture: Picture,
  left: Int,
  top: Int,
  shift: Int,
  at: Int,
) -> Bool {
  place = (top + at / 8) * picture.width + left + at % 8
  0 <= at < 64
    and 0 <= shift < 64
    and 0 <= place < picture.pixels.size
    and @tells_apart(
      format,
      picture.pixels[place],
      unknown_color(at % 8 + shift % 8, at / 8 + shift / 8),
    )
}

// A patch is one repeat of the pattern, so it has as many pixels as the pattern has shifts.
const patch_side = unknown_period
const patch_pixels = patch_side * patch_side

// This many of them have to differ clearly from the pattern, whatever `min_pixels` is.
const min_patch_pixels = 16

// Whether a pixel clearly differs from each of the pattern's colors.
data Unlike { magenta: Bool, white: Bool }

fn Distinctness.check_patches(self, format: Format, symbol: Symbol) fails TooAlike {
  claim succeeds == @separates_patches(format, symbol)

  for face in symbol.faces {
    if @some_patch_resembles_pattern(format, face.picture) {
      fail :unknown_pattern(SymbolState { symbol: symbol.name, state: face.state })
    }
  }
}

fn Distinctness.some_patch_resembles_pattern(self, format: Format, picture: Picture) -> Bool {
  claim result == not @patches_are_unlike_pattern(format, picture)

  unlike = picture.pixels.map(color => @unlike(format, color))
  for top in 0..picture.height - patch_side + 1 {
    for left in 0..picture.width - patch_side + 1 {
      invariant every done in 0..left { @patch_is_unlike_pattern(format, picture, done, top) }

      proof flags_judge_patch(self, format, picture, unlike, left, top)
      if patch_resembles_pattern(unlike[top * picture.width + left..], picture.width) {
        return true
      }
    }
  }

  false
}

fn Distinctness.unlike(self, format: Format, color: Color) -> Unlike {
  Unlike {
    magenta: @tells_apart(format, color, magenta),
    white: @tells_apart(format, color, white),
  }
}

// `pixels` starts at the patch's corner. Every shift of the pattern is counted at once.
simd fn patch_resembles_pattern(pixels: [Unlike], width: Extent) -> Bool {
  require pixels.size >= (patch_side - 1) * width + patch_side

  // This spells its numbers out, as a check on the constants.
  claim result == any shift in 0..64 { flagged_in_patch(pixels, width, shift, 64) < 16 }

  var differing = [u8(0); patch_pixels]
  for y in 0..patch_side {
    invariant every shift in 0..patch_pixels {
      differing[shift] == flagged_in_patch(pixels, width, shift, patch_side * y)
    }

    invariant any shift in 0..patch_pixels { differing[shift] < min_patch_pixels }

    for x in 0..patch_side {
      invariant every shift in 0..patch_pixels {
        differing[shift] == flagged_in_patch(pixels, width, shift, patch_side * y + x)
      }

      unlike = pixels[y * width + x]
      prove every shift in 0..patch_pixels {
        flagged_in_patch(pixels, width, shift, patch_side * y + x + 1)
          == flagged_in_patch(pixels, width, shift, patch_side * y + x) + Int(
            if is_magenta(x + shift % patch_side, y + shift / patch_side) {
              unlike.magenta
            } else {
              unlike.white
            }
          )
      }

      for shift in 0..patch_pixels {
        invariant every other in 0..patch_pixels {
          differing[other]
            == flagged_in_patch(pixels, width, other, patch_side * y + x + Int(other < shift))
        }

        is_over_magenta = is_magenta(x + shift % patch_side, y + shift / patch_side)
        differing[shift] += u8(if is_over_magenta { unlike.magenta } else { unlike.white })
      }
    }

    if differing.all(count => count >= min_patch_pixels) { return false }
  }

  true
}
