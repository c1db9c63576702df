// The first screen, which says who can go home.
import locale
import ../../src/account
import ../../src/nights
import ./layout { Shell }

view TonightScreen() at "/" in Shell {
  live tonight = await Server.nights.tonight()
  live is_manager = await Server.account.is_manager()

  <h1>"Who can go home?"</h1>
  if @tonight is some(date) {
    <p>{locale.date(date, :full)}</p>
  } else if @is_manager {
    <button class="primary" on.click={await Server.nights.start()}>"Start tonight's list"</button>
  }
}
