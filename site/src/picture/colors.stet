// What the dyes look like, alone and mixed.
import shading { Rgb, black, rgb, sqrt, srgb }
import ../rules/blend { Blend, Dye }

pub const firelight = rgb(1, 0.68, 0.36)

pub table hex(dye: Dye) -> u32 {
  :ivory   => 0xf6ecd8
  :honey   => 0xf7b32b
  :scarlet => 0xe63946
  :plum    => 0x9347c4
  :ocean   => 0x2b86e6
  :jade    => 0x2fc49a
}

const roots: List<Rgb> = Dye.all.map(dye => color_of(dye).map(sqrt))

pub fn color_of(dye: Dye) -> Rgb { srgb(hex(dye)) }

// Averaging square roots lets a deep dye stain a pale one, without turning every mixture to mud.
pub fn mixed(solid: Blend, liquid: Blend) -> Rgb {
  var sum = black
  for k, root in roots { sum += root * F32(solid.specks[k] + liquid.specks[k]) }
  mean = sum / F32(max(solid.total + liquid.total, 1))
  mean * mean
}

test "scarlet and honey make orange" {
  orange = mixed(Blend.plain(:scarlet, 50), Blend.plain(:honey, 50))
  expect orange.r > 0.8 and 0.15 < orange.g < 0.25 and orange.b < 0.06
}
