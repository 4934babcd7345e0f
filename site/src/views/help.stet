import icons { Icon }
import widgets/dialog
import widgets/shortcuts
import ../state/commands

pub view Help() {
  var is_open = false

  <button class="ghost" aria-label="How to play" on.click={@is_open = true}>
    <Icon name={icons.info}/>
    <span class="wide-only">"How to play"</span>
  </button>
  if @is_open {
    <dialog.Dialog class="help" aria-label="The rules" on.close={@is_open = false}>
      <h2 tabindex="-1" autofocus>"Six musicians, six cushions"</h2>
      <Instructions/>
      <shortcuts.Sheet commands={commands.all} class="wide-only"/>
      <button class="primary" on.click={@is_open = false}>"On with the show"</button>
    </dialog.Dialog>
  }
}

view Instructions() {
  <p>
    "Olga twirls her pole clockwise, and the band lets go one by one. "
    "Land everyone on a cushion of their own."
  </p>
  <ol>
    <li>
      <b>"Seat them. "</b>
      "Each flies off as fast as their seat was moving, so outer seats fly farther."
    </li>
    <li>
      <b>"Set the spin. "</b>
      "More spin reaches farther, but Olga can then hold less lean. "
      "She refuses a plan that would tip her over at any point."
    </li>
    <li>
      <b>"Order the releases. "</b>
      "Each departure shifts the center of the spin, and speeds the pole up. "
      "The bar beside each release is the lean that it leaves. Alternate the ends to keep it small."
    </li>
    <li>
      <b>"Aim. "</b>
      "Drag each numbered mark round its circle, or nudge its slider with the arrow keys. "
      "A sketch is crossed out if another gets to its cushion first. "
      "A small flag shows where your last try came down."
    </li>
  </ol>
  <p>
    "Seat four for one star, and all six for two. "
    "For the third, the soloist must also have the gold cushion."
  </p>
  <p>
    "In Own Act, you set out the cushions. "
    "Win three stars there, and Share gives you a link to challenge a friend. "
    "You keep all three when you change the chalk, or move one cushion by up to 0.3 m each way, "
    "as long as your winning plan still wins there."
  </p>
}
