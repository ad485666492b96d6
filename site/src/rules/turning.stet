// A motif's entry and exit, and the turn that makes them level.
import ../geometry/point { Point }

pub data Marks { entry: Point, exit: Point }
