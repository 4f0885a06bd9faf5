// Finds everything that a phrase such as "the second pillar on the left" could pick out, from one
// point of view.
import ./cistern { Tile, is_pillar_site }
import ./geometry { Heading, Side, Spot }
import ./phrases { Clue, Counting, Description, Landmark }
import ./scene { Scene }
import ./viewpoint { Viewpoint }
import ./words { Kind }

pub data Referent { spot: Spot, counting: Counting? = none }

pub fn referents(scene: Scene, viewpoint: Viewpoint, landmark: Landmark) -> List<Referent> {
  match landmark {
    :last_mentioned => if scene.ground.topic is some(spot) { [Referent { spot }] } else { [] }
    :named(name) => if scene.ground.names.spot_of(name) is some(spot) {
      [Referent { spot }]
    } else {
      []
    }
    :described(description) => match picked_by_count(scene, viewpoint, description) {
      some(pillars) => pillars.filter(found => may_be_inside(scene, found.spot))
      none => picked_by_sight(scene, viewpoint, description).map(spot => Referent { spot })
    }
  }
}

// Pillars stand in rows, so she can count them on into the dark. Anything else she has to see.
fn picked_by_count(
  scene: Scene,
  viewpoint: Viewpoint,
  description: Description,
) -> List<Referent>? {
  if not description.is_any_pillar() { return none }

  if description.clues.any(clue => clue.span is not none) {
    return if description.rank is none { pillars_away(scene, viewpoint, description) } else { none }
  }

  match try description.rank {
    :nth(count) => counted(scene, viewpoint, description, count)
    :next => counted(scene, viewpoint, description, 1)
    :nearest | :farthest => none
  }
}

// "The pillar two pillars to your left" is the second that she'd come to by walking that way.
fn pillars_away(scene: Scene, viewpoint: Viewpoint, description: Description) -> List<Referent>? {
  match description.clues {
    [clue] => {
      counting = description.counting else :outward
      counted(scene, viewpoint, Description { ..description, counting }, try pillars_in(clue))
    }
    [first, second] => {
      (one, other) = (viewpoint.heading(first.bearing), viewpoint.heading(second.bearing))
      if not one.crosses(other) { return none }

      level = to_line_of_pillars(scene.pose.spot, one, try pillars_in(first))
      some([Referent { spot: to_line_of_pillars(level, other, try pillars_in(second)) }])
    }
    else => none
  }
}

// A clue with no distance means the nearest row that way.
fn pillars_in(clue: Clue) -> Int? {
  match clue.span {
    none => 1
    some(:pillars(count)) if count <= words.highest_ordinal => count
    some(_) => none
  }
}

// It can't be if it's in a wall that she has seen, or beyond one.
pub fn may_be_inside(scene: Scene, spot: Spot) -> Bool {
  here = scene.pose.spot
  for heading in Heading.all {
    for paces in 1..=here.paces_along(heading, spot) {
      if scene.known.get(here.moved(heading, paces)) == :wall { return false }
    }
  }

  true
}

fn counted(
  scene: Scene,
  viewpoint: Viewpoint,
  description: Description,
  count: Int,
) -> List<Referent> {
  (here, facing) = (scene.pose.spot, scene.pose.facing)
  match description.clues.map(clue => clue.bearing) {
    [] if description.rank == :next => {
      onward = viewpoint.onward()
      match scene.ground.topic {
        some(topic) if is_pillar_site(topic) and here.squared_distance(topic) <= 2 => [
          Referent { spot: topic.moved(onward, 2) },
        ]
        else => straight_out(here, onward, count)
      }
    }
    [] => straight_out(here, viewpoint.heading(:bare(:ahead)), count)
    [bearing] => {
      way = viewpoint.heading(bearing)
      if bearing.is_a_hand() and facing.crosses(way) {
        on_one_hand(scene, way, description, count)
      } else {
        straight_out(here, way, count)
      }
    }
    [first, second] => {
      // In "ahead on the left" and "on the left ahead" alike, the row runs ahead.
      (run, side) = if first.is_a_hand() { (second, first) } else { (first, second) }
      (axis, hand) = (viewpoint.heading(run), viewpoint.heading(side))
      if axis.crosses(hand) { [Referent { spot: in_row(here, axis, hand, count) }] } else { [] }
    }
    else => []
  }
}

// She counts along the aisle. But if a row of pillars runs straight out from her shoulder, then
// counting outward fits just as well.
fn on_one_hand(
  scene: Scene,
  hand: Heading,
  description: Description,
  count: Int,
) -> List<Referent> {
  here = scene.pose.spot
  if description.counting == :outward { return straight_out(here, hand, count) }

  along = in_row(here, scene.pose.facing, hand, count)
  is_open = description.counting is none and description.rank != :next
  if not is_open or not is_pillar_site(here.moved(hand)) { return [Referent { spot: along }] }

  [
    Referent { spot: along, counting: :along },
    Referent { spot: to_line_of_pillars(here, hand, count), counting: :outward },
  ]
}

// Counts the row that she's in line with, or if she's looking down an aisle, the row on each side.
fn straight_out(here: Spot, way: Heading, count: Int) -> List<Referent> {
  level = to_line_of_pillars(here, way, count)
  if is_pillar_site(level) { return [Referent { spot: level }] }
  [Side.left, :right].map(side => Referent { spot: level.moved(way.turned(side)) })
}

fn in_row(here: Spot, axis: Heading, hand: Heading, count: Int) -> Spot {
  to_line_of_pillars(to_line_of_pillars(here, axis, count), hand, 1)
}

// Goes until it's level with a line of pillars for the `count`th time, not counting where it
// starts.
fn to_line_of_pillars(from: Spot, way: Heading, count: Int) -> Spot {
  starts_level = (if way is :east | :west { from.x } else { from.y }) % 2 != 0
  from.moved(way, if starts_level { 2 * count } else { 2 * count - 1 })
}

fn is_of_kind(tile: Tile, kind: Kind?) -> Bool {
  wanted = kind else return tile is :pillar(_)
  match wanted {
    :bare => tile == :pillar(:bare)
    :ladder => tile == :pillar(:ladder)
    :paint => tile is :pillar(:paint(_, _))
    :shape(shape) => tile is :pillar(:paint(_, painted)) and painted == shape
    :rubble => tile == :rubble
    :stairs => tile == :stairs
    :wall => tile == :wall
  }
}

pub fn has_looks(tile: Tile, description: Description) -> Bool {
  is_of_kind(tile, description.kind)
    and (description.colour is none
      or (tile is :pillar(:paint(colour, _)) and description.colour == colour))
}

fn looks_right(scene: Scene, spot: Spot, description: Description) -> Bool {
  tile = scene.lit(spot) else return false

  // Each wall counts once, at its nearest point.
  if tile == :wall and scene.pose.offset_of(spot).straight_side() is none { return false }
  has_looks(tile, description)
}

fn picked_by_sight(scene: Scene, viewpoint: Viewpoint, description: Description) -> List<Spot> {
  here = scene.pose.spot
  var spots = scene.known.keys().filter(spot => looks_right(scene, spot, description))
  for clue in description.clues {
    way = viewpoint.heading(clue.bearing)
    spots.retain(spot => {
      paces = here.paces_along(way, spot)
      match clue.span {
        some(:paces(count)) => paces == count
        // The count may be too large to double.
        some(:pillars(count)) =>
          count <= paces and to_line_of_pillars(here, way, count) == here.moved(way, paces)
        none => paces > 0
      }
    })
  }

  if description.rank == :next {
    spots.retain(spot => scene.ground.topic != spot)
    if description.clues.all(clue => clue.bearing.is_a_hand()) {
      onward = viewpoint.onward()
      spots.retain(spot => here.paces_along(onward, spot) > 0)
    }
  }

  distances = spots.map(spot => here.squared_distance(spot)).sorted()
  wanted = match description.rank {
    some(:nth(count)) => distances.get(count - 1)
    some(:next | :nearest) => distances.first()
    some(:farthest) => distances.last()

    // With pillars all around, "the pillar" is the nearest. "The red ring" is any that she sees.
    none if description.is_any_pillar() or description.kind == :bare => distances.first()
    none => return spots
  }

  spots.filter(spot => wanted == here.squared_distance(spot))
}
