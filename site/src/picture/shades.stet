// A picture in shades of gray.

// Where it's dark, a photograph's grain is as strong as a faint line, so a line also has to be this
// many levels darker than its ground.
pub const grain = 10

// The levels are in rows, and 0 is black.
pub data Shades { width: Int, height: Int, levels: List<u8> }

// There are four bytes for each pixel, which are red, green, blue and alpha. What's transparent
// counts as white.
pub fn Shades.new(pixels: [u8], width: Int, height: Int) -> Shades {
  var levels = List.filled(width * height, u8(0))
  for i in 0..levels.size {
    gray = (Int(pixels[4 * i]) + 2 * Int(pixels[4 * i + 1]) + Int(pixels[4 * i + 2])) / 4
    levels[i] = u8(255 - (255 - gray) * Int(pixels[4 * i + 3]) / 255)
  }

  Shades { width, height, levels }
}

pub fn Shades.at(self, x: Int, y: Int) -> Int { @levels[y * @width + x] }

pub fn Shades.longer_side(self) -> Int { max(@width, @height) }

pub fn Shades.invert(edit self) {
  for edit level in @levels { level = 255 - level }
}
