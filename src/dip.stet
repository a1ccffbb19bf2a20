// One dip of the cloth: how it's folded and clamped, and for how long.
import ./clamp { Clamp }
import ./exposure { Bundle }
import ./geometry { Point }
import ./shade { DipTime }
import ./stack { Fold, Stack }

// This keeps the folds and not the facets that they make, which would take far more memory.
pub data Dip { cloth: Point, folds: List<Fold>, clamp: Clamp, time: DipTime }

pub fn Dip.stack(self) -> Stack {
  var stack = Stack.new(@cloth)
  stack.refold(@folds)
  stack
}

pub fn Dip.bundle(self) -> Bundle { Bundle.new(@stack(), @clamp) }
