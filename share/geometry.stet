// The building as a cross-section: a row for each floor, and a column for each position.

pub const max_position = 40

// A form shows the message that follows each `where`.
pub type Floor = Int where -9 <= it <= 200, "Choose a floor from -9 to 200."
pub type Position = Int where 1 <= it <= max_position, "Choose a number from 1 to 40."

// The space that an apartment takes up: `width` positions, from `position` rightward.
pub data Spot { floor: Floor, position: Position, width: Position = 1 }
  where position + width - 1 <= max_position, "A floor ends at position 40."

// The first position past its right wall.
pub fn Spot.end(self) -> Int { @position + @width }

pub fn Spot.overlaps(self, other: Spot) -> Bool {
  @floor == other.floor and @position < other.end() and other.position < @end()
}
