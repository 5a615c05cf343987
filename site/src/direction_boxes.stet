// A box to tick for each direction, and one for all three.
import ../../share/geometry { Reach, Side, all_around }
import ./layout { ChoiceFace }
import ./words

pub view DirectionBoxes(legend: Str, picked: Reach, on.pick: Reach) {
  <fieldset class="choices four">
    <legend>{legend}</legend>
    for side in Side.all {
      <label>
        <input
          type="checkbox"
          checked={picked.covers(side)}
          on.change={on.pick(Reach.of(it => if it == side { checked } else { picked.covers(it) }))}
        />
        <ChoiceFace wording={words.side(side)}/>
      </label>
    }
    <label>
      <input
        type="checkbox"
        checked={picked == all_around}
        on.change={on.pick(Reach.of(_ => checked))}
      />
      <ChoiceFace wording={words.all_around()}/>
    </label>
  </fieldset>
}
