// Converts between a map's own coordinates and flat meters.
import vectors { Vec2, vec2 }

pub type Frame = meters | degrees(origin: Vec2<F64>, meters_per_degree: Vec2<F64>)

// Out to this distance from the origin, treating the ground as flat changes a length by about 1% at
// most in middle latitudes.
const flat_range_m = 100_000.0

// The WGS 84 ellipsoid.
const equator_radius_m = 6_378_137.0
const eccentricity_squared = 0.00669437999014

// The frame for longitudes and latitudes near `origin`.
pub fn Frame.around(origin: Vec2<F64>) -> Frame {
  latitude = origin.y.to_radians()
  bulge = 1.0 - eccentricity_squared * latitude.sin().powi(2)
  east_radius = equator_radius_m * latitude.cos() / bulge.sqrt()
  north_radius = equator_radius_m * (1.0 - eccentricity_squared) / bulge.pow(1.5)
  :degrees(origin, vec2(east_radius, north_radius).scale((1.0).to_radians()))
}

pub fn Frame.to_meters(self, coordinates: Vec2<F64>) -> Vec2<F64> {
  :degrees(origin, meters_per_degree) = self else return coordinates
  with_longitude_wrapped(coordinates - origin).times(meters_per_degree)
}

pub fn Frame.is_accurate_at(self, position: Vec2<F64>) -> Bool {
  self is :meters or position.length() <= flat_range_m
}

// A position's x and y in the map's own coordinates, to about a millimeter.
pub fn Frame.format(self, position: Vec2<F64>) -> List<Text> {
  match self {
    :meters => [position.x.to_fixed(3), position.y.to_fixed(3)]
    :degrees(origin, meters_per_degree) => {
      coordinates = with_longitude_wrapped(position.over(meters_per_degree) + origin)
      [coordinates.x.to_fixed(8), coordinates.y.to_fixed(8)]
    }
  }
}

fn with_longitude_wrapped(degrees: Vec2<F64>) -> Vec2<F64> {
  vec2((degrees.x + 180.0).floor_mod(360.0) - 180.0, degrees.y)
}

test "a degree has its published length" {
  offset = Frame.around(vec2(36.0, 30.0)).to_meters(vec2(37.0, 31.0))
  expect (offset.x.round(), offset.y.round()) == (96_486.0, 110_852.0)
}

test "coordinates convert back, even across the date line" {
  frame = Frame.around(vec2(179.999, -16.8))
  position = frame.to_meters(vec2(-179.999, -16.801))
  expect position.length() < 300.0
  expect frame.format(position) == ["-179.99900000", "-16.80100000"]
}
