// The buttons for sound and for help.
import icons { Icon }
import widgets/dialog
import ../game
import ../rules/handling { sleeve_grams }
import ../sound

pub view Tools() {
  var shows_help = false

  <div class="tools">
    <button
      class="ghost icon"
      aria-label="Sound"
      aria-pressed={sound.is_on}
      on.click={sound.toggle()}
    >
      <Icon name={if sound.is_on { icons.volume_2 } else { icons.volume_x }}/>
    </button>
    <button class="ghost" disabled={game.is_flying} on.click={@shows_help = true}>"Help"</button>
  </div>
  if @shows_help { <Help on.close={@shows_help = false}/> }
}

view Help(on.close) {
  <dialog.Dialog class="help" aria-label="Notes for new cashiers" on.close={on.close()}>
    <h2>"Notes for new cashiers"</h2>
    <p>
      <b>"Count the exact change. "</b>
      "A penny is 1d, and twelve make a shilling, 1s. Silver is light and quick. "
      "Coppers are slow, but barge through muslin, and {sleeve_grams.to_fixed(0)} g of coin gets through a sleeve."
    </p>
    <p>
      <b>"Lean. "</b>
      "Hold " <kbd>"←"</kbd> " or " <kbd>"→"</kbd> ", " <kbd>"A"</kbd> " or " <kbd>"D"</kbd>
      ", or either side of the shop. The cup takes the branch that it leans toward, "
      "and stops at a fork if it hangs plumb. Swing into a bell for a shove."
    </p>
    <p>
      <b>"Don’t spill. "</b>
      "Coins fall once the cup’s tip reaches the red marks, which close in as the heap grows. "
      "What falls stays on the floor, and the change arrives short."
    </p>
    <p>
      <b>"Try it another way. "</b>
      "Your earlier tries race as ghosts, and the back of the packet has advice. "
      "Miss Tippet, the head cashier, can show you how she does it."
    </p>
    <button class="primary" on.click={on.close()}>"Back to the till"</button>
  </dialog.Dialog>
}
