// A card for each of tonight's crew, which says whether they can go home.
import avatar { Avatar }
import icons { Icon }
import ../../src/board { Board }
import ../../src/leaving { Verdict }
import ../../src/schedule { Member }
import ./crew_forms { LeavingDialog }
import ./reading
import ./shortages { Shortages }
import ./wording { clock }

pub view CrewCards(board: Board) {
  live crew = board.schedule.crew.sorted_by(person => reading.has_left(board.schedule, person))
  live stuck =
    board.schedule.jobs.count(job => job.holder is not none and job.status is :unplaced(_))

  <Shortages opening="The kitchen is" stretches={board.schedule.shortages}/>
  if @stuck > 0 {
    <p class="alert warning stuck" role="status">
      if @stuck == 1 {
        "A claim is stuck: its job doesn't fit. These answers allow for a manager freeing it."
      } else {
        "{@stuck} claims are stuck: their jobs don't fit. These answers allow for a manager freeing them."
      }
    </p>
  }
  if @crew.is_empty() {
    <p class="empty">"Nobody has entered a leaving time yet."</p>
  }
  <ul class="crew">
    for person in @crew {
      verdict = board.verdicts.get(person.id) else continue
      <CrewCard person={person} verdict={verdict} board={board}/>
    }
  </ul>
}

view CrewCard(person: Member, verdict: Verdict, board: Board) {
  live is_me = person.id == board.viewer.id
  live turns = reading.turns_for(board.schedule, person.id)
  var is_editing = false

  <li class="card person" class.gone={verdict is :gone} class.free={verdict is :free_now}>
    <header>
      <Avatar name={person.name}/>
      <div>
        <h3>
          {person.name} if @is_me { <span class="muted">" (you)"</span> }
        </h3>
        <small class="leaves">{leaving_words(person, verdict)}</small>
      </div>
      if @is_me or board.viewer.is_manager {
        <button
          class="ghost icon small"
          aria-label="Change when {person.name} leaves"
          on.click={@is_editing = true}
        >
          <Icon name={icons.pencil}/>
        </button>
      }
    </header>
    <VerdictLine verdict={verdict}/>
    if board.needed_for_cover.has(person.id) {
      <span class="badge warning covering">"Needed for cover"</span>
    }
    <ol class="turns">
      for (job, turn) in @turns key job.id {
        <li class="tone-{reading.hue(board.schedule, job.details.station_id)}">
          <time>
            if job.status is :under_way(_) { "Now" } else { {clock(turn.start)} }
          </time>
          " "
          <span>{job.details.name}</span>
          if job.holder is not none { <Icon name={icons.pin} aria-label="Claimed"/> }
        </li>
      }
    </ol>
    if board.viewer.is_manager and verdict is not :gone {
      <a
        class="button"
        href="/send-home/{person.id}"
        aria-label="Preview sending {person.name} home"
      >
        "Send home early…"
      </a>
    }
    if @is_editing {
      <LeavingDialog person={person} on.close={@is_editing = false}/>
    }
  </li>
}

view VerdictLine(verdict: Verdict) {
  <p class="verdict">
    match verdict {
      :gone => { <Icon name={icons.house}/> "Gone home" }
      :free_now => {
        <Icon name={icons.door_open} class="success"/> "Can go now"
      }
      :free_at(time) => {
        <Icon name={icons.clock} class="warning"/> "Can go at {clock(time)}"
      }
      :needed => {
        <Icon name={icons.chef_hat} class="danger"/> "Needed to the end"
      }
    }
  </p>
}

fn leaving_words(person: Member, verdict: Verdict) -> Text {
  verb = match (verdict is :gone, person.was_sent_home) {
    (false, false) => "Leaves at"
    (false, true) => "Going home early, at"
    (true, false) => "Left at"
    (true, true) => "Went home early, at"
  }

  "{verb} {clock(person.leaves)}"
}
