// The coastline, in the atlas's kilometers.
import shading { Vec2, saturate, vec2 }

// Longitudes and southern latitudes, clockwise from North West Cape.
const mainland: List<(F32, F32)> = [
  (114.1, 21.8), (114.4, 22.4), (115.3, 21.5), (116.8, 20.6), (118.7, 20.3), (120.7, 19.7),
  (121.8, 18.6), (122.2, 17.4), (122.9, 16.4), (123.6, 17.4), (123.7, 16.2), (124.5, 16.3),
  (124.6, 15.3), (126.0, 14.1), (127.0, 13.8), (128.2, 14.9), (129.7, 15.1), (129.4, 14.3),
  (130.3, 12.9), (131.2, 12.2), (132.6, 12.1), (132.1, 11.2), (133.5, 11.8), (135.2, 12.2),
  (136.5, 11.9), (136.9, 12.4), (136.0, 13.3), (135.5, 14.8), (137.1, 15.9), (139.0, 16.9),
  (140.0, 17.7), (140.9, 17.4), (141.6, 15.1), (141.6, 12.8), (142.5, 10.8), (143.3, 12.5),
  (143.8, 14.3), (144.5, 14.2), (145.3, 15.0), (146.0, 17.5), (146.4, 18.9), (148.7, 20.2),
  (149.6, 22.2), (150.7, 22.4), (151.0, 23.5), (153.0, 25.4), (153.1, 27.2), (153.6, 28.7),
  (153.0, 31.0), (152.5, 32.4), (151.3, 33.7), (150.2, 35.8), (149.9, 37.5), (147.9, 37.9),
  (146.4, 39.0), (144.9, 38.1), (143.5, 38.8), (140.7, 38.0), (139.8, 37.2), (139.5, 36.1),
  (138.9, 35.5), (138.1, 35.6), (138.5, 34.8), (138.1, 34.1), (137.7, 35.1), (136.9, 35.3),
  (137.5, 34.3), (137.9, 32.7), (136.9, 33.8), (135.8, 34.9), (135.1, 33.6), (134.2, 32.8),
  (133.9, 32.2), (131.2, 31.5), (128.8, 31.8), (126.1, 32.3), (124.2, 33.0), (123.5, 33.9),
  (121.9, 33.8), (119.9, 34.0), (118.0, 35.1), (116.5, 35.0), (115.1, 34.3), (115.0, 33.6),
  (115.7, 33.3), (115.7, 31.8), (115.0, 30.2), (114.8, 29.0), (114.0, 27.4), (113.2, 26.1),
  (114.2, 26.3), (113.9, 25.4), (113.4, 24.3), (113.8, 23.2), (113.7, 22.6),
]

const tasmania: List<(F32, F32)> = [
  (144.7, 40.7), (146.3, 41.2), (148.2, 40.8), (148.3, 42.1), (147.9, 43.2), (146.8, 43.6),
  (146.0, 43.5), (145.2, 42.2),
]

pub data Edge { from: Vec2, to: Vec2 }

pub fn edges() -> List<Edge> { edges_of(mainland) + edges_of(tasmania) }

fn edges_of(corners: [(F32, F32)]) -> List<Edge> {
  points = corners.map(((east, south)) => vec2((east - 112) * 100, (south - 10) * 110))
  List.filled_by(points.size, k => Edge { from: points[k], to: points[(k + 1) % points.size] })
}

// How far a point is from the sea, which is negative if it's in the sea.
pub fn km_inland(at: Vec2, coast: [Edge]) -> F32 {
  var nearest: F32 = 1e9, is_inside = false
  for edge in coast {
    (span, offset) = (edge.to - edge.from, at - edge.from)
    nearest = min(nearest, (offset - span * saturate(offset.dot(span) / span.dot(span))).length())

    // A point is on land if a line going east from it crosses the coast an odd number of times.
    is_level = (edge.from.y > at.y) != (edge.to.y > at.y)
    if is_level and span.cross(offset) * span.y > 0 { is_inside = not is_inside }
  }

  if is_inside { nearest } else { -nearest }
}
