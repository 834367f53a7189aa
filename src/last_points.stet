// Indexes the backward pass's last points in a report's two ways: by point, and by field.
import ./demand { Demands, LastPoint }
import ./liveness { needed_at_start }
import ./meaning { is_requested }
import ./pipeline { Point, Request, Stage }
import ./schema { Schema }

// A report's `drops`.
pub fn to_drops(last_points: [LastPoint]) -> Map<Point, List<Text>> {
  claim is_indexed(last_points, result)

  var fields = Map<Point, List<Text>>()
  for last in last_points {
    if not last.to_drop.is_empty() { fields[last.point] = last.to_drop }
  }

  fields
}

// A report's `last_needed`.
pub fn to_last_needed(
  last_points: [LastPoint],
  request: Request,
  output: Schema,
) -> Map<Text, List<Point>> {
  claim every field: Text {
    result.has(field) == (output.fields.has(field) or is_ever_done_with(last_points, field))
  }

  claim every last in last_points {
    every field in last.to_drop { lists(result, last.point, field) }
  }

  claim every field, points in result {
    every point in points { point == :end or is_done_with(last_points, point, field) }
  }

  claim every field, shape in output.fields {
    is_done_with(last_points, :end, field)
      or lists(result, :end, field) == (is_requested(field, request) and shape is not :absent)
  }

  var points = by_field(last_points, output.fields.keys())
  requested = Demands.at_end(request)
  for field, shape in output.fields {
    if requested.is_needed(field) and shape is not :absent { points[field].push(:end) }
  }

  points
}

fn by_field(last_points: [LastPoint], fields: [Text]) -> Map<Text, List<Point>> {
  claim every field: Text {
    result.has(field) == (fields.has(field) or is_ever_done_with(last_points, field))
  }

  claim every last in last_points {
    every field in last.to_drop { lists(result, last.point, field) }
  }

  claim every field, points in result {
    every point in points { is_done_with(last_points, point, field) }
  }

  var points = Map.of(fields, field => (field, List<Point>()))
  for last in last_points {
    add_last_point(last.point, last.to_drop + last.removed, edit points)
  }

  points
}

// A listed field that nothing mentions has no entry until it's dropped.
fn add_last_point(last: Point, fields: [Text], edit points: Map<Text, List<Point>>) {
  claim every field: Text {
    points.has(field) == ((old points).has(field) or fields.has(field))
  }

  claim every field: Text {
    every point: Point {
      lists(points, point, field)
        == (lists(old points, point, field) or (point == last and fields.has(field)))
    }
  }

  for field in fields { points.get_or_insert(field, []).push(last) }
}

pub spec fn is_indexed(last_points: [LastPoint], index: Map<Point, List<Text>>) -> Bool {
  (every last in last_points { last.to_drop.is_empty() or index.has(last.point) })
    and every point, dropped in index {
      not dropped.is_empty()
        and any last in last_points { last.point == point and last.to_drop == dropped }
    }
}

pub spec fn is_done_with(last_points: [LastPoint], point: Point, field: Text) -> Bool {
  any last in last_points {
    last.point == point and (last.to_drop + last.removed).has(field)
  }
}

pub spec fn is_ever_done_with(last_points: [LastPoint], field: Text) -> Bool {
  any last in last_points { (last.to_drop + last.removed).has(field) }
}

pub spec fn lists(points: Map<Text, List<Point>>, point: Point, field: Text) -> Bool {
  points.get(field) is some(found) and found.has(point)
}

pub proof fn start_is_reported(
  stages: [Stage],
  request: Request,
  expected: [Text],
  last_points: [LastPoint],
  index: Map<Point, List<Text>>,
) {
  require demand.start_is_exact(last_points, stages, request, expected),
    is_indexed(last_points, index)
  claim every field: Text {
    is_dead_weight = expected.has(field) and not needed_at_start(stages, request, field)
    (index.get(:start) is some(fields) and fields.has(field)) == is_dead_weight
      and is_done_with(last_points, :start, field) == is_dead_weight
  }
}
