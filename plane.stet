// Stars, and the plane of color and brightness that they lie in.

pub type Axis = color | brightness

pub fn Axis.other(self) -> Axis {
  match self {
    :color => :brightness
    :brightness => :color
  }
}

// One value for each axis, so that code which treats the axes alike is written once.
pub data PerAxis<T: Owned> { color: T, brightness: T }

pub fn PerAxis.on(self, axis: Axis) -> edit T {
  if axis is :color { @color } else { @brightness }
}

pub type Point = PerAxis<F64>

// One measurement of a star. The id is the caller's own, such as a catalog number.
pub data Star { id: Int, color: F64, brightness: F64 }

pub fn Star.point(self) -> Point { Point { color: @color, brightness: @brightness } }
