// The details of a preview: who would inherit which job, and what wouldn't fit.
import avatar { Avatar }
import ../../share/outcome { Outcome }
import ../../src/schedule { ListedJob, Schedule }
import ../../src/send_home { Preview }
import ./reading
import ./wording { clock }

// `name` is that of the person who would go home.
pub view Consequences(name: Str, outcome: Outcome, preview: Preview) {
  live inherited = outcome.moves_that_are(:inherited)
  live knock_on = outcome.moves_that_are(:knock_on)
  live lost = outcome.moves_that_are(:lost).map(move => move.job_id)
  live unplaced = preview.after.jobs.filter(job => job.status is :unplaced(_))

  // This leaves out the jobs that are shown as ceasing to fit anyway.
  live lost_if_freed =
    preview.after.jobs.filter(job => outcome.lost_if_freed.has(job.id) and not @lost.has(job.id))

  <div class="columns panels">
    <section class="card inherited">
      <h2>"Who inherits their jobs"</h2>
      if @inherited.is_empty() {
        <p class="muted">"Nobody would take over a job of theirs."</p>
      }
      <ul class="list">
        for move in @inherited key move.job_id {
          <HandoverRow job_id={move.job_id} was={name} after={preview.after}/>
        }
      </ul>
      if not @knock_on.is_empty() {
        <h3>"Other jobs that would move"</h3>
        <ul class="list">
          for move in @knock_on key move.job_id {
            was = reading.member(preview.before, move.from else "")?.name else "unplaced"
            <HandoverRow job_id={move.job_id} was={was} after={preview.after}/>
          }
        </ul>
      }
    </section>
    <section class="card lost">
      <h2>"What wouldn't fit"</h2>
      if @unplaced.is_empty() and @lost_if_freed.is_empty() {
        <p class="muted">"Every job would still get done."</p>
      }
      <ul class="list">
        for job in @unplaced {
          <UnplacedRow job={job} is_new={@lost.has(job.id)}/>
        }
      </ul>
      if not @lost_if_freed.is_empty() {
        <h3>"If the stuck claims were freed"</h3>
        <ul class="list if-freed">
          for job in @lost_if_freed {
            <li>
              <div>
                {job.details.name} " " <small>"It would fit, but not if they go this early."</small>
              </div>
            </li>
          }
        </ul>
      }
    </section>
  </div>
}

view HandoverRow(job_id: Str, was: Str, after: Schedule) {
  job = after.jobs.first_where(it => it.id == job_id) else return
  turn = reading.turn_of(job) else return

  <li>
    <Avatar name={turn.person.name}/>
    <div>
      <strong>"{turn.person.name}: "</strong> {job.details.name} " "
      <small>"{clock(turn.start)} to {clock(turn.end)} · was {was}"</small>
    </div>
  </li>
}

view UnplacedRow(job: ListedJob, is_new: Bool) {
  :unplaced(reason) = job.status else return

  <li>
    <div>{job.details.name} " " <small>{reason}</small></div>
    " "
    if is_new {
      <span class="badge danger">"Stops fitting"</span>
    } else {
      <span class="badge">"Already doesn't fit"</span>
    }
  </li>
}
