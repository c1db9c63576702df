// Tonight's jobs, station by station.
import icons { Icon }
import ../../src/board { Board }
import ../../src/schedule { ListedStation }
import ./job_editing { JobEditor, JobMenu, NewJobDialog }
import ./job_row { JobRow }
import ./layout { Shell }
import ./not_started { NotStarted }
import ./reading
import ./station_editing { NewStationDialog, StationMenu }
import ./wording { clock }

view ListScreen() at "/list" in Shell {
  live tonight = await Server.board.tonight()

  <title>"Closing list"</title>
  if @tonight is some(board) { <ClosingList board={board}/> } else { <NotStarted/> }
}

view ClosingList(board: Board) {
  live jobs = board.schedule.jobs
  var is_adding = false
  var edited_job: Text? = none

  <header>
    <hgroup>
      <h1>"Closing list"</h1>
      <p>"{@jobs.count(reading.is_done)} of {@jobs.size.with_noun("job", "jobs")} done"</p>
    </hgroup>
    if board.viewer.is_manager {
      <button on.click={@is_adding = true}><Icon name={icons.plus}/>"Add a station"</button>
    }
  </header>
  if @is_adding { <NewStationDialog on.close={@is_adding = false}/> }
  if board.schedule.stations.is_empty() {
    <p class="empty">"There are no stations yet. A manager adds each one, and then its jobs."</p>
  }
  <div class="stations">
    for station in board.schedule.stations {
      <StationCard station={station} board={board} on.edit_job={@edited_job = value}/>
    }
  </div>
  <JobEditor id={edit @edited_job} schedule={board.schedule}/>
}

view StationCard(station: ListedStation, board: Board, on.edit_job: Text) {
  live jobs = board.schedule.jobs.filter(job => job.details.station_id == station.id)
  live is_manager = board.viewer.is_manager
  var is_adding = false

  <section class="card station tone-{reading.hue(board.schedule, station.id)}">
    <header>
      <h2>{station.details.name}</h2>
      if station.is_closed {
        <span class="badge">"Closed at {clock(station.closes)}"</span>
      } else {
        <span class="badge warning">"In use until {clock(station.closes)}"</span>
      }
      if @is_manager { <StationMenu station={station}/> }
    </header>
    <small class="muted headcount">{wording.takes(station.details.people)}</small>
    if @jobs.is_empty() { <p class="muted">"Nothing to do here."</p> }
    <ul class="jobs">
      for job in @jobs {
        <JobRow job={job} board={board}>
          if @is_manager {
            <JobMenu job={job} schedule={board.schedule} on.edit_job={on.edit_job(job.id)}/>
          }
        </JobRow>
      }
    </ul>
    if @is_manager {
      <button
        class="ghost small add-job"
        aria-label="Add a job to {station.details.name}"
        on.click={@is_adding = true}
      >
        <Icon name={icons.plus}/>"Add a job"
      </button>
    }
    if @is_adding {
      <NewJobDialog
        station_id={station.id}
        stations={board.schedule.stations}
        on.close={@is_adding = false}
      />
    }
  </section>
}
