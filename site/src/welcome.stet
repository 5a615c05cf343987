// What a visitor sees: the idea in a picture, beside the form to sign in.
import ../../share/geometry { Spot }
import ../../src/diagrams { Mark, Tile }
import ./diagram { Diagram }
import ./sign_in { SignInForm }

pub view Welcome() {
  <main class="flow">
    <div class="halves welcome">
      <div class="stack">
        <h1>"Ask the Adjoining Apartments"</h1>
        <p class="muted">
          "A piano, a hard floor, a grill on the balcony? Ask just the neighbors it would affect. "
          "They can agree, refuse or give it a trial."
        </p>
        <div class="wide-only"><Diagram tiles={example()} label="An example"/></div>
      </div>
      <SignInForm/>
    </div>
  </main>
}

fn example() -> List<Tile> {
  [
    tile("3A", 3, 1, :bystander),
    tile("3B", 3, 2, :answered(:agree)),
    tile("3C", 3, 3, :bystander),
    tile("2A", 2, 1, :answered(:agree)),
    tile("2B", 2, 2, :asking),
    tile("2C", 2, 3, :vacant),
    tile("1A", 1, 1, :bystander),
    tile("1B", 1, 2, :awaited),
    tile("1C", 1, 3, :bystander),
  ]
}

fn tile(label: Str, floor: Int, position: Int, mark: Mark) -> Tile {
  Tile { label, spot: Spot { floor, position }, names: [], mark }
}
