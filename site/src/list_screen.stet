// Tonight's jobs, station by station.
import ../../src/board { Board }
import ../../src/schedule { ListedStation }
import ./job_row { JobRow }
import ./layout { Shell }
import ./not_started { NotStarted }
import ./reading
import ./wording { clock }

view ListScreen() at "/list" in Shell {
  live tonight = await Server.board.tonight()

  <title>"Closing list"</title>
  if @tonight is some(board) { <ClosingList board={board}/> } else { <NotStarted/> }
}

view ClosingList(board: Board) {
  live jobs = board.schedule.jobs

  <header>
    <hgroup>
      <h1>"Closing list"</h1>
      <p>"{@jobs.count(reading.is_done)} of {@jobs.size.with_noun("job", "jobs")} done"</p>
    </hgroup>
  </header>
  if board.schedule.stations.is_empty() {
    <p class="empty">"There are no stations yet. A manager adds each one, and then its jobs."</p>
  }
  <div class="stations">
    for station in board.schedule.stations { <StationCard station={station} board={board}/> }
  </div>
}

view StationCard(station: ListedStation, board: Board) {
  live jobs = board.schedule.jobs.filter(job => job.details.station_id == station.id)

  <section class="card station tone-{reading.hue(board.schedule, station.id)}">
    <header>
      <h2>{station.details.name}</h2>
      if station.is_closed {
        <span class="badge">"Closed at {clock(station.closes)}"</span>
      } else {
        <span class="badge warning">"In use until {clock(station.closes)}"</span>
      }
    </header>
    if @jobs.is_empty() { <p class="muted">"Nothing to do here."</p> }
    <ul class="jobs">
      for job in @jobs { <JobRow job={job} board={board}/> }
    </ul>
  </section>
}
