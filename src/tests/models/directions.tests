// A slow, plain model of all that a direction can mean, by the rules in NOTES.md. It searches the
// plan where the game calculates, and starts from what the player meant and not from her parser.
import ../../cistern { Cistern, Tile }
import ./desk { distance, rotated, stepped }
import ../../geometry { Heading, Pose, Spot, View }
import ./listener { Listener, Outcome }

pub table Way | word: Str  | phrase: Str    | turns: Int {
  ahead       | "ahead"    | "ahead"        | 0
  right       | "right"    | "on the right" | 1
  behind      | "backward" | "behind you"   | 2
  left        | "left"     | "on the left"  | 3
  north       | "north"    | "to the north" | 0
  west        | "west"     | "to the west"  | 3
}

pub type Look = pillar | bare_pillar | ladder | mark | ring | red_ring | blue_pillar | wall
pub type Rank = unranked | nearest | farthest | second | next

pub type Thing =
  | described(Rank, Look, Way?)
  | counted(Int, Way?)
  | counted_in_row(Int, run: Way, hand: Way)
  | pillars_away(Look, Int, Way)  // As in "the ladder two pillars ahead".
  | rose
  | it

pub type Relation = beside | behind | in_front | past | side(Way)

pub type When = before | at | after

pub type Direction =
  | go(Relation, Thing)
  | between(Thing, Thing)
  | face(Thing)
  | call(Thing)
  | side_aisle(Int, Way)
  | turn(Way)
  | turn_by_landmark(Way, When, Thing)
  | step(Way)

// One thing that a direction can mean. It has several outcomes only if any of them would do.
pub data Sense { outcomes: List<Outcome>, anchors: List<Spot> = [], basis: Text = "" }

pub type NeedsNorth {}

// `rose` is a landmark that has been named, and so is also the one that they last spoke of.
pub data Viewer {
  place: Cistern,
  pose: Pose,
  north: Heading?,
  rose: Spot,
  view: View = :hers,
  is_stated: Bool = false,
}

fn Viewer.gaze(self) -> Heading {
  if @view == :hers { @pose.facing } else { @north else fail NeedsNorth {} }
}

fn Viewer.heading(self, way: Way) -> Heading {
  rotated(
    match way {
      :north | :west => @north else fail NeedsNorth {}
      :ahead | :behind if not @is_stated => @pose.facing
      else => @gaze()
    },
    way.turns,
  )
}

// How many paces this way would bring her level with a spot.
fn Viewer.along(self, way: Heading, spot: Spot) -> Int {
  unit = stepped(Spot { x: 0, y: 0 }, way)
  unit.x * (spot.x - @pose.spot.x) + unit.y * (spot.y - @pose.spot.y)
}

fn has_look(tile: Tile, look: Look) -> Bool {
  match look {
    :pillar => tile is :pillar(_)
    :bare_pillar => tile == :pillar(:bare)
    :ladder => tile == :pillar(:ladder)
    :mark => tile is :pillar(:paint(_, _))
    :ring => tile is :pillar(:paint(_, :ring))
    :red_ring => tile == :pillar(:paint(:red, :ring))
    :blue_pillar => tile is :pillar(:paint(:blue, _))
    :wall => tile == :wall
  }
}

fn lowest(spots: [Spot], score: fn(Spot) -> F64) -> List<Spot> {
  spots.filter(spot => spots.all(other => score(spot) <= score(other)))
}

fn Viewer.with_look(self, look: Look) -> List<Spot> {
  here = @pose.spot
  var spots = desk.lamplight(here).sorted_by(spot => distance(here, spot))
  spots.retain(spot => desk.on_plan(@place, spot, 0) is some(tile) and has_look(tile, look))
  if look == :wall { spots.retain(spot => spot.x == here.x or spot.y == here.y) }
  spots
}

fn Viewer.in_sight(self, rank: Rank, look: Look, way: Way?) -> List<Spot> {
  here = @pose.spot
  var spots = @with_look(look), ways = List<Heading>()
  if way is some(given) { ways.push(@heading(given)) }
  if rank == :next and way is none | some(:left | :right) { ways.push(@onward()) }
  spots.retain(spot => ways.all(heading => @along(heading, spot) > 0))

  match rank {
    :unranked if look is not :pillar | :bare_pillar => spots
    :unranked | :nearest => lowest(spots, spot => distance(here, spot))
    :next => lowest(spots.filter(spot => @rose != spot), spot => distance(here, spot))
    :farthest => lowest(spots, spot => -distance(here, spot))
    :second =>
      spots.filter(spot => spots.size > 1 and distance(here, spot) == distance(here, spots[1]))
  }
}

fn Viewer.onward(self) -> Heading {
  rotated(@gaze(), if @view == :hers { 0 } else { 1 })
}

fn is_odd(spot: Spot) -> Bool { spot.x.floor_mod(2) == 1 and spot.y.floor_mod(2) == 1 }

// The spots that she'd pass in a long walk, if there were no walls.
fn ray(from: Spot, way: Heading) -> List<Spot> {
  List.filled_by(30, index => stepped(from, way, index + 1))
}

// The `count`th pillar of any row that runs this way, at one of these distances toward `hand`.
fn Viewer.in_rows(self, count: Int, run: Heading, hand: Heading, gaps: [Int]) -> List<Spot> {
  gaps
    .filter_map(gap => ray(stepped(@pose.spot, hand, gap), run).filter(is_odd).get(count - 1))
    .filter(spot => not @sees_wall_before(spot))
}

fn Viewer.sees_wall_before(self, spot: Spot) -> Bool {
  here = @pose.spot
  (spot.x < 0 and here.x < 4)
    or (spot.x > 22 and here.x > 18)
    or (spot.y < 0 and here.y < 4)
    or (spot.y > 14 and here.y > 10)
}

fn Viewer.down_the_aisle(self, count: Int, run: Heading) -> List<Spot> {
  @in_rows(count, run, rotated(run, 1), [-1, 0, 1])
}

// What she can see that's as far this way as the `count`th pillar is.
fn Viewer.level_with_pillar(self, look: Look, count: Int, run: Heading) -> List<Spot> {
  pillars =
    [0, 1].flat_map(gap => ray(stepped(@pose.spot, rotated(run, 1), gap), run).filter(is_odd))
  spots = @with_look(look).filter(spot => @along(run, spot) == @along(run, pillars[count - 1]))
  if look == :bare_pillar { lowest(spots, spot => distance(@pose.spot, spot)) } else { spots }
}

fn is_across(one: Heading, other: Heading) -> Bool {
  other == rotated(one, 1) or other == rotated(one, 3)
}

fn labelled(spots: [Spot], basis: Str = "") -> List<(Spot, Text)> {
  spots.map(spot => (spot, basis))
}

fn Viewer.counted(self, count: Int, way: Way, may_count_outward: Bool) -> List<(Spot, Text)> {
  heading = @heading(way)
  if way is not :left | :right or not is_across(@pose.facing, heading) {
    return labelled(@down_the_aisle(count, heading))
  }

  along = @in_rows(count, @pose.facing, heading, [1, 2])
  if not may_count_outward { return labelled(along) }

  labelled(along, "counting along the aisle")
    + labelled(@in_rows(count, heading, @pose.facing, [0]), "counting outward")
}

// Each thing that could be meant, with how it was counted.
fn Viewer.things(self, thing: Thing) -> List<(Spot, Text)> {
  match thing {
    :rose | :it => labelled([@rose])
    :counted(count, way) => @counted(count, way else :ahead, may_count_outward: true)
    :counted_in_row(count, run, hand) => {
      (axis, side) = (@heading(run), @heading(hand))
      if is_across(axis, side) { labelled(@in_rows(count, axis, side, [1, 2])) } else { [] }
    }
    :pillars_away(:pillar, count, way) => labelled(@down_the_aisle(count, @heading(way)))
    :pillars_away(look, count, way) => labelled(@level_with_pillar(look, count, @heading(way)))
    :described(:second, :pillar, way) => @counted(2, way else :ahead, may_count_outward: true)
    :described(:next, :pillar, some(way)) => @counted(1, way, may_count_outward: false)
    :described(:next, :pillar, none) if distance(@pose.spot, @rose) < 2.0 =>
      labelled([stepped(@rose, @onward(), 2)].filter(spot => not @sees_wall_before(spot)))
    :described(:next, :pillar, none) => labelled(@down_the_aisle(1, @onward()))
    :described(rank, look, way) => labelled(@in_sight(rank, look, way))
  }
}

fn sides_of(spot: Spot) -> List<Spot> { Heading.all.map(way => stepped(spot, way)) }

// The ways in which one pace would bring her nearest to a spot.
fn Viewer.ways_toward(self, spot: Spot) -> List<Heading> {
  nearest = lowest(sides_of(@pose.spot), side => distance(side, spot))
  Heading.all.filter(way => nearest.has(stepped(@pose.spot, way)))
}

fn Viewer.spots_by(self, relation: Relation, thing: Spot) -> List<Spot> {
  (here, facing) = (@pose.spot, @pose.facing)
  match (relation, @view) {
    (:beside, _) if desk.is_in_lamplight(here, thing) =>
      sides_of(thing).filter(side => desk.on_plan(@place, side, 0) is some(:floor(_)))
    (:beside, _) => sides_of(thing)  // A pillar counted in the dark may turn out to be in a wall.
    (:behind, :hers) => lowest(sides_of(thing), side => -distance(here, side))
    (:in_front, :hers) => lowest(sides_of(thing), side => distance(here, side))
    (:behind, :plan) => [stepped(thing, @gaze())]
    (:in_front, :plan) => [stepped(thing, rotated(@gaze(), 2))]
    (:side(way), _) => [stepped(thing, @heading(way))]
    (:past, _) => {
      is_on_her_way = ray(stepped(here, facing, -1), facing).any(spot => {
        distance(spot, thing) <= 1.0 and @along(facing, spot) == @along(facing, thing)
      })

      ways: List<Heading> = if is_on_her_way { [facing] } else { @ways_toward(thing) }
      ways.filter_map(way => ray(here, way).get(@along(way, thing)))
    }
  }
}

// The spots between two others, pillars aside, that are nearest to halfway.
fn halfway(one: Spot, other: Spot) -> List<Spot> {
  (columns, rows) = ((one.x - other.x).abs() + 1, (one.y - other.y).abs() + 1)
  spots = List.filled_by(columns * rows, index => Spot {
    x: min(one.x, other.x) + index % columns,
    y: min(one.y, other.y) + index / columns,
  })

  doubled_middle = Spot { x: one.x + other.x, y: one.y + other.y }
  lowest(
    spots.filter(spot => not is_odd(spot)),
    spot => distance(Spot { x: 2 * spot.x, y: 2 * spot.y }, doubled_middle),
  )
}

// The crossings that she could turn at, of all those on the line that she's facing along.
fn Viewer.crossings_by(self, when: When, thing: Spot) -> List<Spot> {
  (here, facing) = (@pose.spot, @pose.facing)
  line = ray(here, rotated(facing, 2)).reversed() + [here] + ray(here, facing)
  crossings = line.filter(spot => spot.x % 2 == 0 and spot.y % 2 == 0)
  level = @along(facing, thing)
  short = crossings.filter(spot => @along(facing, spot) < level)
  abreast = crossings.filter(spot => @along(facing, spot) == level)
  beyond = crossings.filter(spot => @along(facing, spot) > level)
  meant: List<Spot> = match when {
    :before => short.last_items(1)
    :after => beyond.first_items(1)
    :at if abreast.is_empty() => short.last_items(1) + beyond.first_items(1)
    :at => abreast
  }

  meant.filter(spot => @along(facing, spot) >= 0 and not @sees_wall_before(spot))
}

// Fails if it takes the plan's directions to make sense of, and she hasn't been told her facing.
pub fn Viewer.senses(self, direction: Direction) -> List<Sense> {
  var found = List<Sense>()
  match direction {
    :turn(way) | :step(way) => found.push(Sense { outcomes: [:head(@heading(way))] })
    :side_aisle(count, way) => {
      crossings = ray(@pose.spot, @pose.facing).filter(spot => spot.x % 2 == 0 and spot.y % 2 == 0)
      if is_across(@pose.facing, @heading(way)) and crossings.get(count - 1) is some(corner) {
        found.push(Sense { outcomes: [:stand(stepped(corner, @heading(way)))] })
      }
    }
    :turn_by_landmark(way, when, thing) => for (anchor, basis) in @things(thing) {
      for spot in @crossings_by(when, anchor) {
        end = Pose { spot, facing: @heading(way) }
        found.push(Sense { outcomes: [:turn_by_landmark(end)], anchors: [anchor], basis })
      }
    }
    :call(thing) => for (anchor, basis) in @things(thing) {
      seen: Spot? = if desk.is_in_lamplight(@pose.spot, anchor) { anchor } else { none }
      found.push(Sense { outcomes: [:name(seen)], anchors: [anchor], basis })
    }
    :face(thing) => for (anchor, basis) in @things(thing) {
      for way in @ways_toward(anchor) {
        found.push(Sense { outcomes: [:head(way)], anchors: [anchor], basis })
      }
    }
    :go(relation, thing) => for (anchor, basis) in @things(thing) {
      outcomes = @spots_by(relation, anchor).map(spot => Outcome.stand(spot))
      if relation == :beside {
        found.push(Sense { outcomes, anchors: [anchor], basis })
      } else {
        for outcome in outcomes {
          found.push(Sense { outcomes: [outcome], anchors: [anchor], basis })
        }
      }
    }
    :between(first, second) => for (anchor, basis) in @things(first) {
      for (other, other_basis) in @things(second).filter(each => each.0 != anchor) {
        both = "{basis} {other_basis}"
        if both.contains("along") and both.contains("outward") { continue }
        for spot in halfway(anchor, other) {
          found.push(Sense { outcomes: [:stand(spot)], anchors: [anchor, other], basis: both })
        }
      }
    }
  }

  found
}

fn senses_from(viewer: Viewer, view: View, direction: Direction) -> List<Sense> {
  senses = Viewer { ..viewer, view }.senses(direction) catch NeedsNorth(_) {
    [Sense { outcomes: [:ask_facing] }]
  }

  side = if view == :hers { "as I see it" } else { "as you see it on the plan" }
  senses.map(sense => Sense { ..sense, basis: "{side} {sense.basis}" })
}

// The senses that fit best, given the side that the player spelled out and her habit.
pub fn best_senses(
  viewer: Viewer,
  direction: Direction,
  stated: View?,
  habit: View?,
) -> List<Sense> {
  if stated is some(view) {
    return senses_from(Viewer { ..viewer, is_stated: true }, view, direction)
  }

  (hers, players) = (senses_from(viewer, :hers, direction), senses_from(viewer, :plan, direction))
  match habit {
    _ if hers.is_empty() and viewer.north is none => []
    some(:hers) if not hers.is_empty() => hers
    some(:plan) if not players.is_empty() => players
    else => hers + players
  }
}

// How she'd refuse to give this name, if she would.
pub fn refusal(her: Listener, outcome: Outcome, name: Str) -> Text? {
  :name(seen) = outcome else return none
  match seen {
    some(spot) if her.tile(spot) is not some(:pillar(:bare) | :wall) => if her.names.any(
      (other, held) => held == name and other != spot
    ) {
      "We already have something called {name}."
    } else {
      none
    }
    else => "I can only name something in sight that I'd know again, like a mark or a ladder."
  }
}
