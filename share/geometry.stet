// The building as a cross-section: a row for each floor, and a column for each position.

pub const max_position = 40

// A form shows the message that follows each `where`.
pub type Floor = Int where -9 <= it <= 200, "Choose a floor from -9 to 200."
pub type Position = Int where 1 <= it <= max_position, "Choose a number from 1 to 40."

// The space that an apartment takes up: `width` positions, from `position` rightward.
pub data Spot { floor: Floor, position: Position, width: Position = 1 }
  where position + width - 1 <= max_position, "A floor ends at position 40."

// The first position past its right wall.
pub fn Spot.end(self) -> Int { @position + @width }

pub fn Spot.overlaps(self, other: Spot) -> Bool {
  claim result == has_room_at(self, other, 0, 0)

  @floor == other.floor and @position < other.end() and other.position < @end()
}

// ## Who adjoins whom

// Where a neighbor is, as seen from an apartment.
pub type Side = below | above | beside

// Who a request affects.
pub type Reach = below | above | beside | all_around

pub table Reach.covers(self, side: Side) -> Bool {
  :all_around | _       => true
  :below      | :below  => true
  :above      | :above  => true
  :beside     | :beside => true
  _           | _       => false
}

// Returns none unless the two share a floor, a ceiling or a wall.
pub fn Spot.side_of(self, other: Spot) -> Side? {
  claim (result == some(:below)) == has_room_at(self, other, -1, 0)
  claim (result == some(:above)) == has_room_at(self, other, 1, 0)
  claim if not @overlaps(other) {
    (result == some(:beside)) == (has_room_at(self, other, 0, -1) or has_room_at(self, other, 0, 1))
  }

  if other.floor == @floor {
    return if other.end() == @position or @end() == other.position { :beside } else { none }
  }

  if other.end() <= @position or @end() <= other.position { return none }
  match other.floor - @floor {
    -1 => :below
    1 => :above
    else => none
  }
}

// Whether one step from some position of `home` leads into `other`.
spec fn has_room_at(home: Spot, other: Spot, floors_up: Int, across: Int) -> Bool {
  other.floor == home.floor + floors_up
    and any position in home.position..home.position + home.width {
      other.position <= position + across < other.position + other.width
    }
}

// Whether a request from this spot affects the `other`.
pub fn Spot.reaches(self, other: Spot, reach: Reach) -> Bool {
  @side_of(other) is some(side) and reach.covers(side)
}

// If I can disturb you, you can disturb me, and nobody is their own neighbor.
pub proof fn adjoining_is_mutual(mine: Spot, yours: Spot) {
  claim mine.reaches(yours, :below) == yours.reaches(mine, :above)
  claim mine.reaches(yours, :beside) == yours.reaches(mine, :beside)
  claim not mine.reaches(mine, :all_around)
}

// Each direction reaches just its own side, and "all around" reaches all three.
pub proof fn reach_follows_sides(mine: Spot, yours: Spot) {
  claim mine.reaches(yours, :below) == (mine.side_of(yours) == some(:below))
  claim mine.reaches(yours, :above) == (mine.side_of(yours) == some(:above))
  claim mine.reaches(yours, :beside) == (mine.side_of(yours) == some(:beside))
  claim mine.reaches(yours, :all_around) == (mine.side_of(yours) is not none)
}
