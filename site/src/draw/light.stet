// The colors that all parts of the picture share.
import shading { Rgb, srgb }
import ../rules/notebook { Side }

// style.css has the same two, as --left and --right.
pub const left_color = srgb(0xe8431f)
pub const right_color = srgb(0x1767e0)

pub const ink = srgb(0x2b2238)
pub const paper = srgb(0xfff8ea)

pub table color_of(side: Side?) -> Rgb {
  some(:left)  => left_color
  some(:right) => right_color
  none         => paper
}

// `sun` tints whatever is solid. `crest` and `trough` are the clouds' lightest and darkest colors.
pub data Light { sun: Rgb, crest: Rgb, trough: Rgb }

pub const noon = Light { sun: srgb(0xffffff), crest: srgb(0xfdf6ee), trough: srgb(0xa9bcdc) }
