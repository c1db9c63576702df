// The details of a preview: who would inherit which job, and what wouldn't fit.
import avatar { Avatar }
import ../../src/leaving { Move }
import ../../src/schedule { ListedJob }
import ../../src/send_home { Outcome, Preview }
import ./reading
import ./wording { clock }

pub view Consequences(outcome: Outcome, preview: Preview) {
  live handed_over = outcome.moves.filter(move => move.to is not none)
  live inherited = @handed_over
    .filter(move => outcome.inherited.has(move.job_id))
    .map(move => Move { ..move, from: outcome.person_id })  // even a claim that was unplaced
  live knock_on = @handed_over.filter(move => not outcome.inherited.has(move.job_id))
  live unplaced = preview.after.jobs.filter(job => job.status is :unplaced(_))

  // This leaves out the jobs that are shown as ceasing to fit anyway.
  live lost_if_freed = preview.after.jobs.filter(job => {
    outcome.lost_if_freed.has(job.id)
      and not outcome.moves.any(move => move.job_id == job.id and move.to is none)
  })

  <div class="columns panels">
    <section class="card inherited">
      <h2>"Who inherits their jobs"</h2>
      if @inherited.is_empty() {
        <p class="muted">"Nobody would take over a job of theirs."</p>
      }
      <Moves moves={@inherited} preview={preview}/>
      if not @knock_on.is_empty() {
        <h3>"Other jobs that would move"</h3>
        <Moves moves={@knock_on} preview={preview}/>
      }
    </section>
    <section class="card lost">
      <h2>"What wouldn't fit"</h2>
      if @unplaced.is_empty() and @lost_if_freed.is_empty() {
        <p class="muted">"Every job would still get done."</p>
      }
      <ul class="list">
        for job in @unplaced {
          <UnplacedRow job={job} is_new={outcome.moves.any(move => move.job_id == job.id)}/>
        }
      </ul>
      if not @lost_if_freed.is_empty() {
        <h3>"If the stuck claims were freed"</h3>
        <ul class="list if-freed">
          for job in @lost_if_freed {
            <li>
              <div>
                {job.details.name} " " <small>"It would fit, but not if they go this early."</small>
              </div>
            </li>
          }
        </ul>
      }
    </section>
  </div>
}

view Moves(moves: [Move], preview: Preview) {
  <ul class="list">
    for move in moves key move.job_id {
      job = preview.after.jobs.first_where(it => it.id == move.job_id) else continue
      turn = reading.turn_of(job) else continue
      was = reading.member(preview.before, move.from else "")?.name else "unplaced"
      <li>
        <Avatar name={turn.person.name}/>
        <div>
          <strong>"{turn.person.name}: "</strong> {job.details.name} " "
          <small>"{clock(turn.start)} to {clock(turn.end)} · was {was}"</small>
        </div>
      </li>
    }
  </ul>
}

view UnplacedRow(job: ListedJob, is_new: Bool) {
  :unplaced(reason) = job.status else return

  <li>
    <div>{job.details.name} " " <small>{reason}</small></div>
    " "
    if is_new {
      <span class="badge danger">"Stops fitting"</span>
    } else {
      <span class="badge">"Already doesn't fit"</span>
    }
  </li>
}
