import browser
import icons { Icon }
import ../rules/link
import ../rules/win { Win }
import ../state/planner

data Shared { won: Win, address: Text, is_copied: Bool }

// The link stays up for as long as it's the one that Share would give.
pub view Share() {
  var shared: Shared? = none
  live is_unwon = planner.known_win is none

  fn share() {
    won = planner.known_win else return
    address = "{window.origin}{window.location.pathname}#{link.fragment_for(won)}"
    is_copied = await Clipboard.write(address)
    @shared = Shared { won, address, is_copied }
  }

  <div class="share">
    <div role="status">
      if @is_unwon {
        <p id="no-sharing" class="reason">"Earn three stars in this layout to share it."</p>
      } else if @shared is some(shared) and planner.known_win == shared.won {
        <label>
          <span>
            if shared.is_copied { "Link copied" } else { "Copy this link" }
          </span>
          <input
            id="link"
            readonly
            value={shared.address}
            on.focus={document.element("input#link").select()}
          />
        </label>
      }
    </div>
    <button
      disabled={@is_unwon}
      aria-describedby={if @is_unwon { "no-sharing" }}
      on.click={await share()}
    >
      <Icon name={icons.share_2}/>"Share"
    </button>
  </div>
}
