// The first screen, which says who can go home.
import locale
import ../../src/board
import ./layout { Shell }
import ./not_started { NotStarted }

view TonightScreen() at "/" in Shell {
  live tonight = await Server.board.tonight()

  if @tonight is some(board) {
    <h1>"Who can go home?"</h1>
    <p>{locale.date(board.date, :full)}</p>
  } else {
    <NotStarted/>
  }
}
