// What the lanes of `patch_resembles_pattern` count, and lemmas about patches. They spell
// their numbers out, as the rule's spec does, to be a check on the code's constants.

part of likeness

// The same as `patch_differences`, from the flags of the patch's first `count` pixels.
spec fn flagged_in_patch(pixels: [Unlike], width: Extent, shift: Int, count: Int) -> Int {
  require 0 <= shift < 64
  claim 0 <= result <= max(count, 0)

  range_list(0, count).count(at => is_flagged(pixels, width, shift, at))
}

spec fn is_flagged(pixels: [Unlike], width: Extent, shift: Int, at: Int) -> Bool {
  0 <= at < 64
    and 0 <= shift < 64
    and pixels.get(at / 8 * width + at % 8) is some(unlike)
    and if is_magenta(at % 8 + shift % 8, at / 8 + shift / 8) {
      unlike.magenta
    } else {
      unlike.white
    }
}

proof fn flags_judge_patch(
  rule: Distinctness,
  format: Format,
  picture: Picture,
  unlike: [Unlike],
  left: Int,
  top: Int,
) {
  require unlike == picture.pixels.map(color => rule.unlike(format, color))
  require 0 <= left <= picture.width - 8, 0 <= top <= picture.height - 8

  spec pixels = unlike[top * picture.width + left..]
  claim rule.patch_is_unlike_pattern(format, picture, left, top)
    == every shift in 0..64 { flagged_in_patch(pixels, picture.width, shift, 64) >= 16 }

  prove every shift in 0..64 {
    flagged_in_patch(pixels, picture.width, shift, 64)
      == rule.patch_differences(format, picture, left, top, shift)
  } by {
    patch_counts_agree(rule, format, picture, unlike, left, top, shift)
  }
}

proof fn patch_counts_agree(
  rule: Distinctness,
  format: Format,
  picture: Picture,
  unlike: [Unlike],
  left: Int,
  top: Int,
  shift: Int,
) {
  require unlike == picture.pixels.map(color => rule.unlike(format, color))
  require 0 <= left <= picture.width - 8, 0 <= top <= picture.height - 8, 0 <= shift < 64

  spec pixels = unlike[top * picture.width + left..]
  claim flagged_in_patch(pixels, picture.width, shift, 64)
    == rule.patch_differences(format, picture, left, top, shift)

  prove every at in 0..64 {
    is_flagged(pixels, picture.width, shift, at)
      == rule.patch_differs_at(format, picture, left, top, shift, at)
  } by {
    prove pixels.get(at / 8 * picture.width + at % 8)
      == rule.unlike(format, picture.pixels[(top + at / 8) * picture.width + left + at % 8])
  }

  count_same(
    range_list(0, 64),
    at => is_flagged(pixels, picture.width, shift, at),
    at => rule.patch_differs_at(format, picture, left, top, shift, at),
  )
}

// In a set that was accepted, each patch has a pixel that's stored differently from the pattern's.
pub proof fn patch_pixel_differs(
  rule: Distinctness,
  format: Format,
  picture: Picture,
  left: Size,
  top: Size,
  right: u16,
  down: u16,
) {
  require rule.patches_are_unlike_pattern(format, picture)
  require left + 8 <= picture.width, top + 8 <= picture.height
  claim any y in 0..8 {
    any x in 0..8 {
      format.encode(picture.at(left + x, top + y))
        != format.encode(unknown_color(x + right, y + down))
    }
  }

  spec shift = down % 8 * 8 + right % 8
  prove rule.patch_differences(format, picture, left, top, shift) >= 16
  count_range(range_list(0, 64), at => rule.patch_differs_at(format, picture, left, top, shift, at))
  spec found = range_list(0, 64)
    .first_where(at => rule.patch_differs_at(format, picture, left, top, shift, at))

  if found is some(at) {
    spec x = at % 8
    spec y = at / 8
    prove 0 <= x < 8 and 0 <= y < 8
    prove unknown_color(x + shift % 8, y + shift / 8) == unknown_color(x + right, y + down)
    prove format.encode(picture.at(left + x, top + y))
      != format.encode(unknown_color(x + right, y + down))
  }
}
