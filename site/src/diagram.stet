// An apartment and those around it, each with its answer.
import icons { Icon }
import ../../src/diagrams { Tile }
import ./facade { Cell, Facade, Frame }
import ./words

pub view Diagram(tiles: [Tile], label: Str) {
  frame = close_up(tiles) else return

  <Facade frame={frame} label={label} class="close-up">
    for tile in tiles key (tile.spot.floor, tile.spot.position) {
      <Cell frame={frame} spot={tile.spot}>
        if words.mark(tile.mark) is some(mark) {
          <div class="door is-{mark.tone}">
            <strong>{tile.label}</strong>
            for i, name in tile.names key i { <small>{name}</small> }
            <span class="mark"><Icon name={mark.icon}/>{mark.text}</span>
          </div>
        } else {
          <div class="door is-bystander"><strong>{tile.label}</strong></div>
        }
      </Cell>
    }
  </Facade>
}

// Shows one position on each side of the apartment that asks, so a wide neighbor is cut off.
fn close_up(tiles: [Tile]) -> Frame? {
  home = (try tiles.first_where(tile => tile.mark is :asking)).spot
  whole = try facade.frame_around(tiles.map(tile => tile.spot))
  Frame { ..whole, left: max(whole.left, home.position - 1), right: min(whole.right, home.end()) }
}

// The names of the apartments that have yet to answer.
pub fn awaited(tiles: [Tile]) -> List<Text> {
  tiles.filter(tile => tile.mark is :awaited | :trial_passed(_)).map(tile => Text(tile.label))
}
