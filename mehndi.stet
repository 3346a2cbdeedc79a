// Bends bitmap ornaments along drawn lines, to plan a henna design.
//
// Make a Design on the hand, and `draw` each Guide with an Ornament. A Layer tucks one band behind
// another. All lengths are in pixels.

pub module

must terminate

import ./core/bitmap
import ./core/crowding
import ./core/design
import ./core/guide
import ./core/hand
import ./core/layer
import ./core/ornament
import ./core/points
import ./core/problem
import ./core/share
import ./core/stack
import ./core/strip

pub type BadCount = share.BadCount
pub type BadLayer = layer.BadLayer
pub type Bitmap = bitmap.Bitmap
pub type Coat = stack.Coat  // Only claims use this.
pub type Crowding = crowding.Crowding
pub type Design = design.Design
pub type Guide = guide.Guide
pub type Layer = layer.Layer
pub type Level = layer.Level
pub type Ornament = ornament.Ornament
pub type Part = strip.Part
pub type Piece = strip.Piece
pub type Point = points.Point
pub type Problem = problem.Problem
pub type Quad = strip.Quad
pub type Side = bitmap.Side
pub type Spot = crowding.Spot

// Returns a picture of the skin inside an outline, whose last point is joined to its first.
pub fn fill_outline(width: Int, height: Int, outline: [Point]) -> Bitmap fails Problem {
  hand.fill_outline(width, height, outline)
}
