// The building as a cross-section: a row for each floor, and a column for each position.
import bytes { Bytes }

pub const max_position = 40

// A form shows the message that follows each `where`.
pub type Floor = Int where -9 <= it <= 200, "Choose a floor from -9 to 200."
pub type Position = Int where 1 <= it <= max_position, "Choose a number from 1 to 40."

// The space that an apartment takes up: `width` positions, from `position` rightward.
pub data Spot { floor: Floor, position: Position, width: Position = 1 }
  where position + width - 1 <= max_position, "A floor ends at position 40."

// The first position past its right wall.
pub fn Spot.end(self) -> Int { @position + @width }

pub fn Spot.overlaps(self, other: Spot) -> Bool {
  claim result == has_room_at(self, other, 0, 0)

  @floor == other.floor and @position < other.end() and other.position < @end()
}

// ## Who adjoins whom

// Where a neighbor is, as seen from an apartment.
pub type Side = below | above | beside

// Any of the three directions, such as those that a request affects.
pub data Reach { below: Bool = false, above: Bool = false, beside: Bool = false }

pub const all_around = Reach { below: true, above: true, beside: true }

pub Reach is Bytes {
  version = 2

  fn upgrade(take old: ReachV1) -> Reach {
    match old {
      :below => Reach { below: true }
      :above => Reach { above: true }
      :beside => Reach { beside: true }
      :all_around => all_around
    }
  }
}

// How it was saved when a resident had these four to choose from.
type ReachV1 = below | above | beside | all_around
pub ReachV1 is Bytes

pub fn Reach.of(is_covered: fn(Side) -> Bool) -> Reach {
  Reach { below: is_covered(:below), above: is_covered(:above), beside: is_covered(:beside) }
}

pub fn Reach.covers(self, side: Side) -> Bool {
  match side {
    :below => @below
    :above => @above
    :beside => @beside
  }
}

pub fn Reach.is_empty(self) -> Bool { self == Reach {} }

pub fn Reach.plus(self, other: Reach) -> Reach {
  claim every side: Side { result.covers(side) == (@covers(side) or other.covers(side)) }

  Reach {
    below: @below or other.below,
    above: @above or other.above,
    beside: @beside or other.beside,
  }
}

pub fn Reach.minus(self, other: Reach) -> Reach {
  claim every side: Side {
    result.covers(side) == (@covers(side) and not other.covers(side))
  }

  Reach {
    below: @below and not other.below,
    above: @above and not other.above,
    beside: @beside and not other.beside,
  }
}

// As in "those below and beside".
pub fn Reach.in_words(self) -> Text {
  if self == all_around { return "all around" }
  Side.all.filter(side => @covers(side)).map(side => side.name).join(" and ")
}

// Returns none unless the two share a floor, a ceiling or a wall.
pub fn Spot.side_of(self, other: Spot) -> Side? {
  claim (result == some(:below)) == has_room_at(self, other, -1, 0)
  claim (result == some(:above)) == has_room_at(self, other, 1, 0)
  claim if not @overlaps(other) {
    (result == some(:beside)) == (has_room_at(self, other, 0, -1) or has_room_at(self, other, 0, 1))
  }

  if other.floor == @floor {
    return if other.end() == @position or @end() == other.position { :beside } else { none }
  }

  if other.end() <= @position or @end() <= other.position { return none }
  match other.floor - @floor {
    -1 => :below
    1 => :above
    else => none
  }
}

// Whether one step from some position of `home` leads into `other`.
spec fn has_room_at(home: Spot, other: Spot, floors_up: Int, across: Int) -> Bool {
  other.floor == home.floor + floors_up
    and any position in home.position..home.position + home.width {
      other.position <= position + across < other.position + other.width
    }
}

// Whether a request from this spot affects the `other`.
pub fn Spot.reaches(self, other: Spot, reach: Reach) -> Bool {
  @side_of(other) is some(side) and reach.covers(side)
}

// If I can disturb you, you can disturb me, and nobody is their own neighbor.
pub proof fn adjoining_is_mutual(mine: Spot, yours: Spot) {
  claim mine.reaches(yours, Reach { below: true }) == yours.reaches(mine, Reach { above: true })
  claim mine.reaches(yours, Reach { beside: true }) == yours.reaches(mine, Reach { beside: true })
  claim not mine.reaches(mine, all_around)
}

// Each direction reaches just its own side, and "all around" reaches all three.
pub proof fn reach_follows_sides(mine: Spot, yours: Spot, reach: Reach) {
  claim mine.reaches(yours, reach) == match mine.side_of(yours) {
    some(:below) => reach.below
    some(:above) => reach.above
    some(:beside) => reach.beside
    none => false
  }

  claim mine.reaches(yours, all_around) == (mine.side_of(yours) is not none)
}
