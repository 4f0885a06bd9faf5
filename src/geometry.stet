// Places and directions, both as the plan has them and as someone standing in the cistern does.

// A direction on the plan. North is its top.
pub table Heading | east_by: Int | south_by: Int {
  north           | 0            | -1
  east            | 1            | 0
  south           | 0            | 1
  west            | -1           | 0
}

// A direction from a person's body. Like the headings, these go clockwise.
pub type Side = ahead | right | behind | left

// Whose left is meant: hers, or that of the player, who looks at the plan from its south edge.
pub type View = hers | plan

// A square of the plan, in paces east and south of the north-west corner.
pub data Spot { x: Int, y: Int }

// Where something is from a person, in paces. Behind and left are negative.
pub data Offset { ahead: Int, right: Int }

pub data Pose { spot: Spot, facing: Heading }

table clockwise(heading: Heading) -> Heading {
  :north => :east
  :east  => :south
  :south => :west
  :west  => :north
}

// The heading that's on this side of someone who faces this way.
pub fn Heading.turned(self, side: Side) -> Heading {
  match side {
    :ahead => self
    :right => clockwise(self)
    :behind => clockwise(clockwise(self))
    :left => clockwise(clockwise(clockwise(self)))
  }
}

pub fn Heading.side_of(self, other: Heading) -> Side {
  claim @turned(result) == other

  if other == self { return :ahead }
  if other == @turned(:right) { return :right }
  if other == @turned(:left) { :left } else { :behind }
}

pub fn Heading.crosses(self, other: Heading) -> Bool { @side_of(other) is :left | :right }

pub fn Spot.moved(self, heading: Heading, paces: Int = 1) -> Spot {
  Spot { x: @x + heading.east_by * paces, y: @y + heading.south_by * paces }
}

// How far the other spot lies in this direction, which is negative if it lies the opposite way.
pub fn Spot.paces_along(self, heading: Heading, other: Spot) -> Int {
  match heading {
    :north => @y - other.y
    :east => other.x - @x
    :south => other.y - @y
    :west => @x - other.x
  }
}

// The heading that points most nearly at the other spot, or both if it's exactly on a diagonal.
pub fn Spot.headings_to(self, other: Spot) -> List<Heading> {
  furthest = Heading.all.map(heading => @paces_along(heading, other)).max()
  Heading.all.filter(heading => furthest == @paces_along(heading, other))
}

pub fn Spot.squared_distance(self, other: Spot) -> Int {
  (other.x - @x) * (other.x - @x) + (other.y - @y) * (other.y - @y)
}

pub fn Offset.squared_length(self) -> Int { @ahead * @ahead + @right * @right }

// The side that this lies straight out to, unless it's on a slant or underfoot.
pub fn Offset.straight_side(self) -> Side? {
  match (@ahead.sign(), @right.sign()) {
    (1, 0) => :ahead
    (-1, 0) => :behind
    (0, 1) => :right
    (0, -1) => :left
    else => none
  }
}

pub fn Pose.offset_of(self, spot: Spot) -> Offset {
  claim @spot_at(result) == spot

  Offset {
    ahead: @spot.paces_along(@facing, spot),
    right: @spot.paces_along(@facing.turned(:right), spot),
  }
}

pub fn Pose.spot_at(self, offset: Offset) -> Spot {
  @spot.moved(@facing, offset.ahead).moved(@facing.turned(:right), offset.right)
}

test "facing south, her left is the plan's right" {
  pose = Pose { spot: Spot { x: 4, y: 4 }, facing: :south }
  expect pose.facing.turned(:left) == :east
  expect pose.offset_of(Spot { x: 5, y: 7 }) == Offset { ahead: 3, right: -1 }
}
