// One job, with the box that ticks it off and the buttons that the viewer may use on it.
import icons { Icon }
import locale
import ../../src/board { Board }
import ../../src/schedule { ListedJob }
import ../../src/state { JobDetails }
import ../../src/work
import ./reading
import ./wording { clock }

// `children` are drawn after the buttons.
pub view JobRow(job: ListedJob, board: Board, children: view()) {
  // A tick shows at once, and goes back if the server refuses it.
  live is_done = Server.work.set_done.pending_for(job.id)?.is_done else reading.is_done(job)

  <li class="job" class.done={@is_done}>
    <input
      type="checkbox"
      aria-label={job.details.name}
      checked={@is_done}
      disabled={not job.may_tick or not (job.is_available or reading.is_done(job))}
      on.change={Server.work.set_done(job.id, checked)}
    />
    <div class="what">
      <p>
        <span class="job-name">{job.details.name}</span>
        " "
        <span class="muted length">{terms(job.details)}</span>
        if job.usual_person is some(person) {
          " "
          <span class="usual">"Usually {person.name}"</span>
        }
      </p>
      <JobStatus job={job} now={board.schedule.now.minute}/>
    </div>
    <div class="buttons">
      if not reading.is_done(job) { <WorkButtons job={job} board={board}/> }
      children()
    </div>
  </li>
}

fn terms(details: JobDetails) -> Text {
  var text = wording.work(details.minutes)
  if details.not_before is some(time) { text += ", not before {locale.time(time)}" }
  if details.is_one_off { text += ", tonight only" }
  text
}

view JobStatus(job: ListedJob, now: Int) {
  <small class="job-status">
    match job.status {
      :planned(turn) if job.holder is not none => {
        <Icon name={icons.pin}/>
        "Claimed by {turn.person.name} · {clock(turn.start)}"
      }
      :planned(turn) => "Planned for {turn.person.name} · {clock(turn.start)}"
      :under_way(turn) if turn.start.minute + job.details.minutes < now => {
        <span class="warning">
          "{turn.person.name} is running over · started {clock(turn.start)}"
        </span>
      }
      :under_way(turn) => <span class="success">
        "{turn.person.name} is on it · until {clock(turn.end)}"
      </span>
      :unplaced(reason) => <span class="danger">"Doesn't fit. {reason}"</span>
      :done(by, at) => "Done by {by.name} · {clock(at)}"
    }
  </small>
}

view WorkButtons(job: ListedJob, board: Board) {
  live name = job.details.name
  live is_here = reading.is_here(board.schedule, board.viewer.id)
  live is_my_turn = job.status is :planned(turn) and turn.person.id == board.viewer.id

  if @is_my_turn and job.is_available {
    <button
      class="small primary"
      aria-label="Start {@name}"
      on.click={await Server.work.start(job.id)}
    >
      "Start"
    </button>
  }
  if job.holder?.id == board.viewer.id {
    <button
      class="small ghost"
      aria-label="Give back {@name}"
      on.click={await Server.work.give_back(job.id)}
    >
      "Give back"
    </button>
  } else if job.holder is none and @is_here {
    <button class="small" aria-label="Claim {@name}" on.click={await Server.work.claim_job(job.id)}>
      "Claim"
    </button>
  }
}
