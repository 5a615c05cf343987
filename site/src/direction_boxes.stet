// A box to tick for each direction, and one for all three.
import ../../share/geometry { Reach, Side, all_around }
import ./layout { ChoiceFace }
import ./words

// Those that are `fixed` are ticked too, and can't be unticked.
pub view DirectionBoxes(legend: Str, fixed: Reach, picked: Reach, on.pick: Reach) {
  live ticked = picked.plus(fixed)

  <fieldset class="choices four">
    <legend>{legend}</legend>
    for side in Side.all {
      <label>
        <input
          type="checkbox"
          checked={@ticked.covers(side)}
          disabled={fixed.covers(side)}
          on.change={on.pick(Reach.of(it => if it == side { checked } else { picked.covers(it) }))}
        />
        <ChoiceFace wording={words.side(side)}/>
      </label>
    }
    <label>
      <input
        type="checkbox"
        checked={@ticked == all_around}
        disabled={fixed == all_around}
        on.change={on.pick(Reach.of(_ => checked))}
      />
      <ChoiceFace wording={words.all_around()}/>
    </label>
  </fieldset>
}
