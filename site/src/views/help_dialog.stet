import widgets/dialog
import ../popups

pub view HelpDialog() {
  <dialog.Dialog class="roomy" aria-label="How the saving is worked out" on.close={popups.close()}>
    <form on.submit={popups.close()}>
      <h2>"How the saving is worked out"</h2>
      <p>
        "The true saving is what the contract year would cost with no switches, less what it costs with those under Switched. Each side counts invoices, rebates and switching costs."
      </p>
      <ul>
        <li>
          <b>"Dates."</b>
          " Supplies are used evenly through the year. The whole units that fall on or after a switch's date go to the new supplier."
        </li>
        <li>
          <b>"Rebates."</b>
          " The highest tier that's met is paid from the first dollar, to the nearest cent. A share is of the dollars spent in a category."
        </li>
        <li>
          <b>"Switching costs."</b>
          " They're counted once and in full, in this year, whatever the date."
        </li>
        <li>
          <b>"Cards."</b>
          " A card's figure is what its switch adds with every other card left where it is. Cards share thresholds, so their figures needn't add up to the total."
        </li>
        <li><b>"Later years."</b>" They assume the same prices, quantities and contracts."</li>
        <li>
          <b>"Approvals."</b>
          " A switch needs an approval from that day or earlier. Changing the product's name, or its replacement, withdraws the approval."
        </li>
      </ul>
      <p class="muted">"Your board is kept in this browser, and isn't sent anywhere."</p>
      <footer><button autofocus>"Close"</button></footer>
    </form>
  </dialog.Dialog>
}
