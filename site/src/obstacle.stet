// Why a drawing has no plan. Where several hold, it's the first. ui/figures.stet has their words.
pub type Obstacle =
  | too_dense
  | blank
  | too_many_stitches
  | marks_unconnected
  | marks_too_close
  | pile_up
  | too_many_stitches_in_row
