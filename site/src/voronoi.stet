// Scatters points over a disc, and gives each one the polygon of all that's nearest to it.
import math { pi, tau }
import random { Rng }
import ./point { Point, average }

// More rounds than this would make a honeycomb.
const evening_rounds = 5

// A round raft of polygons, each of which runs clockwise and has an area of about 1.
pub fn raft(count: Size, edit rng: Rng) -> List<List<Point>> {
  radius = (F64(count) / pi).sqrt()
  fence = ring(radius + 0.5, edit rng)
  var sites = scatter(count, radius - 0.3, edit rng)
  for _ in 0..evening_rounds {
    sites = polygons(sites, fence).map(polygon => average(polygon))
  }

  polygons(sites, fence)
}

// Takes the loneliest of a few tries for each site, so that no part of the disc is left bare.
fn scatter(count: Size, radius: F64, edit rng: Rng) -> List<Point> {
  var sites = List<Point>()
  for _ in 0..count {
    tries = List.filled_by(4, _ => Point.at_angle(rng.float() * tau, rng.float().sqrt() * radius))
    loneliest = tries.max_by(site => sites.map(other => other.distance_to(site)).min() else 0.0)
    sites.push(loneliest else panic("there is always a try"))
  }

  sites
}

// Sites that get no polygon of their own, and so give the outermost ones an edge.
fn ring(radius: F64, edit rng: Rng) -> List<Point> {
  count = (radius * tau * 1.1).to_int_clamped(3, 1000)
  List.filled_by(
    count,
    i => Point.at_angle((F64(i) + rng.float() * 0.3) * tau / F64(count), radius),
  )
}

fn polygons(sites: [Point], fence: [Point]) -> List<List<Point>> {
  rivals = sites + fence
  sites.map(site => {
    var polygon = List.filled_by(4, i => site.plus(Point.at_angle(F64(i) * tau / 4.0, 10.0)))
    for rival in rivals {
      if rival != site { polygon = nearer_part(polygon, site, rival) }
    }

    polygon
  })
}

// The part of a convex polygon that's nearer to `site` than to `rival`.
fn nearer_part(polygon: [Point], site: Point, rival: Point) -> List<Point> {
  overshoots = polygon.map(corner => corner.minus(site.toward(rival, 0.5)).dot(rival.minus(site)))
  var part = List<Point>()
  for i, corner in polygon {
    next = (i + 1) % polygon.size
    if overshoots[i] <= 0.0 { part.push(corner) }
    if (overshoots[i] <= 0.0) != (overshoots[next] <= 0.0) {
      part.push(corner.toward(polygon[next], overshoots[i] / (overshoots[i] - overshoots[next])))
    }
  }

  part
}
