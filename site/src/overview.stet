// How the night stands: its totals, what doesn't fit, and the viewer's own jobs.
import icons { Icon }
import ../../src/board { Board }
import ../../src/schedule { ListedJob, Member, Schedule }
import ./job_editing { JobMenu }
import ./job_row { JobRow }
import ./reading
import ./wording { clock }

pub view Totals(schedule: Schedule) {
  live left = schedule.jobs.filter(job => not reading.is_done(job))
  live done = schedule.jobs.size - @left.size
  live last_turn = @left.filter_map(reading.turn_of).max_by(turn => turn.end.minute)
  live is_incomplete = @left.any(job => job.status is :unplaced(_))

  <dl class="stats totals">
    <div><dt>"Jobs done"</dt><dd>"{@done} of {schedule.jobs.size}"</dd></div>
    <div>
      <dt>"Work left"</dt><dd>{wording.work(@left.sum(job => minutes_left(job, schedule)))}</dd>
    </div>
    <div>
      <dt>
        if @is_incomplete { "Last job ends" } else { "All done by" }
      </dt>
      <dd>
        if @last_turn is some(turn) { {clock(turn.end)} } else { "–" }
      </dd>
    </div>
  </dl>
}

fn minutes_left(job: ListedJob, schedule: Schedule) -> Int {
  if job.status is :under_way(turn) {
    turn.end.minute - schedule.now.minute
  } else {
    job.details.minutes
  }
}

pub view Unplaced(board: Board, on.edit_job: Text) {
  live jobs = board.schedule.jobs.filter(job => job.status is :unplaced(_))

  if @jobs.is_empty() { return }
  <div class="card unplaced">
    <h2>
      <Icon name={icons.triangle_alert}/>"{@jobs.size.with_noun("job doesn't", "jobs don't")} fit"
    </h2>
    <ul class="jobs">
      for job in @jobs {
        <JobRow job={job} board={board}>
          if board.viewer.is_manager {
            <JobMenu job={job} schedule={board.schedule} on.edit_job={on.edit_job(job.id)}/>
          }
        </JobRow>
      }
    </ul>
  </div>
}

pub view MyJobs(me: Member, board: Board) {
  live turns = reading.turns_for(board.schedule, me.id)
  live has_left = reading.has_left(board.schedule, me)

  if me.was_sent_home {
    <p class="alert success released" role="status">
      if @has_left {
        "You're free to go. Good night!"
      } else {
        "You're going home early, at {clock(me.leaves)}."
      }
    </p>
  }
  if @has_left { return }
  <div class="card mine">
    <h2>"Your jobs"</h2>
    if @turns.is_empty() {
      <p class="muted">
        "Nothing is planned for you. You can claim a job on the "
        <a href="/list">"closing list"</a> "."
      </p>
    }
    <ul class="jobs">
      for (job, _) in @turns key job.id { <JobRow job={job} board={board}/> }
    </ul>
  </div>
}
