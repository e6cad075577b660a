// Tells the long poster from a sheet of paper, for the parts that are drawn on both.

// On paper, no words are set below `least_size`, whatever their face asks for. Lettering there is
// also kept clear of other lettering, and packed more tightly.
pub type Medium = long_poster | paper(least_size: F64)

pub fn Medium.least_size(self) -> F64 {
  match self {
    :long_poster => 0.0
    :paper(least_size) => least_size
  }
}

// Raises a size of type to the least that can be read.
pub fn Medium.legible(self, size: F64) -> F64 { max(size, @least_size()) }

// How much larger than `size` the smallest lettering has to be.
pub fn Medium.growth(self, size: F64) -> F64 { @legible(size) - size }
