// Describes the pixels of a row that has alpha.

// What a pixel holds, and how many samples that is. Alpha comes last, and the order of the colors
// doesn't matter.
pub table Pixel | size: Size {
  gray_alpha    | 2
  rgba          | 4
}

// Returns where in a row to find the alpha of the sample at this place.
pub inline fn Pixel.alpha_of(self, at: Size) -> Int { at | (@size - 1) }

pub inline fn Pixel.is_alpha(self, at: Size) -> Bool { at == @alpha_of(at) }

// Runs a separate copy of `convert` for each kind of pixel. A loop is only vectorized if its stride
// is a constant.
pub inline fn Pixel.specialize(self, convert: fn(Pixel)) {
  match self {
    :gray_alpha => convert(:gray_alpha)
    :rgba => convert(:rgba)
  }
}
