// The building drawn in cross-section, as a grid with the top floor first.
import ../../share/geometry { Spot }

// The floors and positions that a drawing shows, ends included.
pub data Frame { top: Int, bottom: Int, left: Int, right: Int }

// Returns the smallest frame that holds all the spots, or none if there aren't any.
pub fn frame_around(spots: [Spot]) -> Frame? {
  Frame {
    top: try spots.map(spot => Int(spot.floor)).max(),
    bottom: try spots.map(spot => Int(spot.floor)).min(),
    left: try spots.map(spot => Int(spot.position)).min(),
    right: try spots.map(spot => spot.end() - 1).max(),
  }
}

// The order in which a drawing is read, and in which the Tab key goes through it.
pub fn reading_order(spot: Spot) -> (Int, Int) { (-spot.floor, spot.position) }

pub view Facade(frame: Frame, label: Str, children: view(), ...div) {
  <div class="facade-scroller" role="group" aria-label={label} tabindex="0" ...>
    <div
      class="facade"
      style.--floors="{frame.top - frame.bottom + 1}"
      style.--positions="{frame.right - frame.left + 1}"
    >
      <div class="wall"></div>
      for floor in reverse frame.bottom..=frame.top {
        <div class="floor-number" aria-hidden="true" style.grid-row="{frame.top - floor + 1}">
          if floor == 0 { "G" } else { "{floor}" }
        </div>
      }
      children()
    </div>
  </div>
}

// Puts its children at a spot, cut off at the frame's sides. The grid's first column has the
// floors' numbers.
pub view Cell(frame: Frame, spot: Spot, children: view(), ...div) {
  <div
    class="cell"
    style.grid-row="{frame.top - spot.floor + 1}"
    style.grid-column-start="{max(Int(spot.position), frame.left) - frame.left + 2}"
    style.grid-column-end="{min(spot.end(), frame.right + 1) - frame.left + 2}"
    ...
  >
    children()
  </div>
}
