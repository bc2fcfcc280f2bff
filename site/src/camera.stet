// Maps the fossil's millimeters to the drawing, which is a square with its origin in the middle.
import ./vec { Bounds, Vec }

pub const side = 1000.0

// This much of the drawing is kept free on each side, for handles and labels.
const margin = 95.0

// The world is turned about its origin first, so `center` is in the turned frame.
pub data Camera { center: Vec, zoom: F64, turn: F64 = 0.0 }

pub fn Camera.fitting(points: [Vec], turn: F64 = 0.0) -> Camera {
  bounds = Bounds.around(points.map(point => point.turned(turn)))
  Camera { center: bounds.center(), zoom: (side - 2.0 * margin) / bounds.longest_side(), turn }
}

pub fn Camera.project(self, point: Vec) -> Vec { (point.turned(@turn) - @center) * @zoom }
pub fn Camera.unproject(self, spot: Vec) -> Vec { (spot / @zoom + @center).turned(-@turn) }

// Where a pointer is in the drawing, which is as large as fits in the middle of its element.
pub fn spot_under(pointer: Vec, element: Vec) -> Vec {
  (pointer - element / 2.0) * (side / max(1.0, min(element.x, element.y)))
}

// A round length in millimeters for the scale bar.
pub fn Camera.scale_bar_mm(self) -> Int {
  [200, 100, 50, 20, 10].first_where(mm => F64(mm) * @zoom <= 240.0) else 5
}
