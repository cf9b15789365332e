// The buttons for sound and for help.
import icons { Icon }
import widgets/dialog
import ../rules/books { float }
import ../rules/day { first_prize_ticks, pardon_ticks, second_prize_ticks, trip_ticks }
import ../rules/handling { sleeve_grams }
import ../rules/money { price }
import ../rules/order { ticks_per_second }
import ../sound
import ../wire

pub view Tools() {
  var shows_help = false

  <div class="tools">
    <button
      class="ghost icon"
      aria-label="Sound"
      aria-pressed={sound.is_on}
      on.click={sound.toggle()}
    >
      <Icon name={if sound.is_on { icons.volume_2 } else { icons.volume_x }}/>
    </button>
    <button class="ghost" disabled={wire.is_flying} on.click={@shows_help = true}>"Help"</button>
  </div>
  if @shows_help { <Help on.close={@shows_help = false}/> }
}

view Help(on.close) {
  <dialog.Dialog class="help" aria-label="Notes for new cashiers" on.close={on.close()}>
    // The notes are longer than a screen, so they open at their top and not at the button.
    <h2 tabindex="-1" autofocus>"Notes for new cashiers"</h2>
    <p>
      <b>"Count the exact change. "</b>
      "A penny is 1d, and twelve make a shilling, 1s. Silver is light and quick. "
      "Coppers are slow, but barge through muslin, and {sleeve_grams.to_fixed(0)} g of coin gets through a sleeve."
    </p>
    <p>
      <b>"Lean. "</b>
      "Hold " <kbd>"←"</kbd> " or " <kbd>"→"</kbd> ", " <kbd>"A"</kbd> " or " <kbd>"D"</kbd>
      ", or either side of the shop. The cup takes the branch that it leans toward, "
      "and stops at a fork if it hangs plumb. Swing into a bell for a shove."
    </p>
    <p>
      <b>"Don’t spill. "</b>
      "Coins fall once the cup’s tip reaches the red marks, which close in as the heap grows. "
      "What falls stays on the floor, and the change arrives short."
    </p>
    <p>
      <b>"Try it another way. "</b>
      "Your earlier tries race as ghosts, and the back of the packet has advice. "
      "Miss Tippet, the head cashier, can show you how she does it."
    </p>
    <p>
      <b>"Read the map. "</b>
      "On the packet’s front, each fork’s left branch is green and its right is orange. "
      "A hanging is ringed in its own wire’s color, and your cup is the blue diamond."
    </p>
    <h2>"A day’s trading"</h2>
    <p>
      <b>"Open for the day. "</b>
      "Serve all six customers in turn, one flight each, from one float of {price(float.worth())}. "
      "What a customer is given is gone, so save some silver for the Mayoress. Counting is untimed."
    </p>
    <p>
      <b>"Mind the clock. "</b>
      "Change that arrives whole adds its time to the day’s, even if it’s late. If it’s short, "
      "or she gives up, or you call it back, that adds twice her patience. "
      "If the till has nothing that Miss Tippet could deliver, she fetches coins from the safe, "
      "which adds {trip_ticks / ticks_per_second} seconds."
    </p>
    <p>
      <b>"Beg her pardon. "</b>
      "Once a day, the receipt for a flight that wasn’t delivered lets you count her change afresh "
      "and fly again. That costs {pardon_ticks / ticks_per_second} seconds in place of the fumbled flight’s time, "
      "and the day can still win a prize. The coins go back in the till, but spills stay on the floor, "
      "so Miss Tippet may need the safe. A cup that you call back gets no pardon."
    </p>
    <p>
      <b>"Cash up. "</b>
      "Deliver all six for a prize: first in {first_prize_ticks / ticks_per_second} seconds, "
      "second in {second_prize_ticks / ticks_per_second}, and otherwise third. "
      "Your best day races beside later ones. Choosing a packet sets the day aside, "
      "and reloading or leaving the page keeps it, but each calls back a cup that’s flying."
    </p>
    <button class="primary" on.click={on.close()}>"Back to the till"</button>
  </dialog.Dialog>
}
