// The first screen, which says who can go home.
import icons { Icon }
import locale
import ../../src/board { Board }
import ./crew_cards { CrewCards }
import ./crew_forms { AddPersonDialog, JoinCrewForm }
import ./job_editing { JobEditor }
import ./layout { Shell }
import ./not_started { NotStarted }
import ./overview { MyJobs, Totals, Unplaced }
import ./reading
import ./timeline { Timeline }
import ./wording { clock }

view TonightScreen() at "/" in Shell {
  live tonight = await Server.board.tonight()

  if @tonight is some(board) { <Tonight board={board}/> } else { <NotStarted/> }
}

view Tonight(board: Board) {
  live me = reading.member(board.schedule, board.viewer.id)
  var is_adding = false
  var edited_job: Text? = none

  <header>
    <hgroup>
      <h1>"Who can go home?"</h1>
      <p>"{locale.date(board.date, :full)} · {clock(board.schedule.now)}"</p>
    </hgroup>
    if board.viewer.is_manager {
      <button on.click={@is_adding = true}><Icon name={icons.user_plus}/>"Add someone"</button>
    }
  </header>
  if @is_adding { <AddPersonDialog on.close={@is_adding = false}/> }
  if board.schedule.jobs.is_empty() {
    <p class="empty">"There are no jobs on the " <a href="/list">"closing list"</a> " yet."</p>
  } else {
    <Totals schedule={board.schedule}/>
  }
  if @me is none { <JoinCrewForm person_id={board.viewer.id}/> }

  // Crew come here for their next job, and a manager for who can go.
  if @me is some(me) and not board.viewer.is_manager { <MyJobs me={me} board={board}/> }
  <Unplaced board={board} on.edit_job={@edited_job = value}/>
  <JobEditor id={edit @edited_job} schedule={board.schedule}/>
  <section>
    <hgroup>
      <h2>"The crew"</h2>
      <p>"Each answer assumes that everyone else stays. A manager has the last word."</p>
    </hgroup>
    <CrewCards board={board}/>
  </section>
  <Timeline title="The plan" schedule={board.schedule}/>
  if @me is some(me) and board.viewer.is_manager { <MyJobs me={me} board={board}/> }
}
