// An apartment and those around it, each with its answer.
import icons { Icon }
import ../../src/diagrams { Tile }
import ./facade { Cell, Facade, Frame }
import ./words

pub view Diagram(tiles: [Tile], label: Str) {
  frame = close_up(tiles) else return

  <Facade frame={frame} label={label} class="close-up">
    for tile in tiles key (tile.spot.floor, tile.spot.position) {
      <Cell frame={frame} spot={tile.spot}>
        if words.mark(tile.mark) is some(mark) {
          <div class="door is-{mark.tone}">
            <strong>{tile.label}</strong>
            for i, name in tile.names key i { <small>{name}</small> }
            <span class="mark"><Icon name={mark.icon}/>{mark.text}</span>
          </div>
        } else {
          <div class="door is-bystander"><strong>{tile.label}</strong></div>
        }
      </Cell>
    }
  </Facade>
}

// The same in colors alone, for a list. Each position is 10 units square.
pub view Thumbnail(tiles: [Tile]) {
  frame = close_up(tiles) else return
  (width, height) =
    ((frame.right - frame.left + 1) * 10 + 2, (frame.top - frame.bottom + 1) * 10 + 2)

  <svg class="thumbnail" viewBox="0 0 {width} {height}" aria-hidden="true">
    <rect class="backdrop" width="{width}" height="{height}" rx="2"/>
    for tile in tiles key (tile.spot.floor, tile.spot.position) {
      (start, end) = frame.columns_of(tile.spot)
      <rect
        class="is-{words.mark(tile.mark)?.tone else "bystander"}"
        x="{start * 10 + 2}"
        y="{frame.row_of(tile.spot) * 10 + 2}"
        width="{(end - start) * 10 - 2}"
        height="8"
        rx="1"
      />
    }
  </svg>
}

// Shows one position on each side of the apartment that asks, so a wide neighbor is cut off.
fn close_up(tiles: [Tile]) -> Frame? {
  home = (try tiles.first_where(tile => tile.mark is :asking)).spot
  whole = try facade.frame_around(tiles.map(tile => tile.spot))
  Frame { ..whole, left: max(whole.left, home.position - 1), right: min(whole.right, home.end()) }
}

// The names of the apartments that have yet to answer.
pub fn awaited(tiles: [Tile]) -> List<Text> {
  tiles.filter(tile => tile.mark is :awaited | :trial_passed(_)).map(tile => Text(tile.label))
}
