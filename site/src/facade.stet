// The building drawn in cross-section, as a grid with the top floor first.
import ../../share/geometry { Spot }

// The floors and positions that a drawing shows, ends included.
pub data Frame { top: Int, bottom: Int, left: Int, right: Int }

// Returns the smallest frame that holds all the spots, or none if there aren't any.
pub fn frame_around(spots: [Spot]) -> Frame? {
  Frame {
    top: try spots.map(spot => Int(spot.floor)).max(),
    bottom: try spots.map(spot => Int(spot.floor)).min(),
    left: try spots.map(spot => Int(spot.position)).min(),
    right: try spots.map(spot => spot.end() - 1).max(),
  }
}

// Counts from 0 at the top.
pub fn Frame.row_of(self, spot: Spot) -> Int { @top - spot.floor }

// Returns where a spot starts and ends, counting from 0 at the left, and cut off at the sides.
pub fn Frame.columns_of(self, spot: Spot) -> (Int, Int) {
  (max(Int(spot.position), @left) - @left, min(spot.end(), @right + 1) - @left)
}

// The order in which a drawing is read, and in which the Tab key goes through it.
pub fn reading_order(spot: Spot) -> (Int, Int) { (-spot.floor, spot.position) }

pub view Facade(frame: Frame, label: Str, children: view(), ...div) {
  <div class="facade-scroller" role="group" aria-label={label} tabindex="0" ...>
    <div
      class="facade"
      style.--floors="{frame.top - frame.bottom + 1}"
      style.--positions="{frame.right - frame.left + 1}"
    >
      <div class="wall"></div>
      for floor in reverse frame.bottom..=frame.top {
        <div class="floor-number" aria-hidden="true" style.grid-row="{frame.top - floor + 1}">
          if floor == 0 { "G" } else { "{floor}" }
        </div>
      }
      children()
    </div>
  </div>
}

// Puts its children at a spot. A grid's lines count from 1, and its first column has the floors'
// numbers.
pub view Cell(frame: Frame, spot: Spot, children: view()) {
  (start, end) = frame.columns_of(spot)

  <div
    class="cell"
    style.grid-row="{frame.row_of(spot) + 1}"
    style.grid-column-start="{start + 2}"
    style.grid-column-end="{end + 2}"
  >
    children()
  </div>
}
