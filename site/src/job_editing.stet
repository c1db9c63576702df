// What a manager can do to a job.
import calls
import editing { Draft }
import icons { Icon }
import widgets/dialog { Dialog }
import widgets/menus { Menu, MenuItem }
import ../../src/crew { Person }
import ../../src/jobs
import ../../src/people
import ../../src/schedule { ListedJob, ListedStation, Schedule }
import ../../src/state { JobDetails }
import ../../src/work
import ./layout { Field, FormButtons }
import ./reading
import ./wording

pub view JobMenu(job: ListedJob, schedule: Schedule, on.edit_job) {
  live name = job.details.name
  live reassigning = calls.deciding_on(job.holder?.id)
  live removing = calls.deciding_on(job.details)
  live others = schedule.crew.filter(
    person => job.holder?.id != person.id and not reading.has_left(schedule, person)
  )

  <Menu class="ghost icon small" aria-label="Options for {@name}">
    view label() { <Icon name={icons.ellipsis_vertical}/> }
    if not reading.is_done(job) {
      for person in @others {
        <MenuItem on.click={await Server.work.assign(job.id, @reassigning.seen, person.id)}>
          "Give to {person.name}"
        </MenuItem>
      }
      if job.holder is not none {
        <MenuItem on.click={await Server.work.assign(job.id, @reassigning.seen, none)}>
          "Leave it to the plan"
        </MenuItem>
      }
      if not @others.is_empty() or job.holder is not none { <hr/> }
    }
    <MenuItem on.click={on.edit_job()}>"Edit job"</MenuItem>
    <MenuItem
      on.click={
        if await dialog.confirm("Remove “{@name}”?", accept: "Remove", is_destructive: true) {
          await Server.jobs.remove(job.id, @removing.seen)
        }
      }
    >
      "Remove job"
    </MenuItem>
  </Menu>
}

// The form for the job with this id, if there is one. A screen draws this outside its rows, since a
// job's row can go at any moment, as when the job begins to fit.
pub view JobEditor(edit id: Text?, schedule: Schedule) {
  if schedule.jobs.first_where(job => @id == job.id) is some(job) {
    <EditJobDialog job={job} stations={schedule.stations} on.close={@id = none}/>
  }
}

pub view NewJobDialog(station_id: Str, stations: [ListedStation], on.close) {
  var draft = Draft<JobDetails>.blank().preset((edit job) => job.station_id.set(station_id))

  <Dialog class="form-dialog" aria-label="Add a job" on.close={on.close()}>
    <form
      edits={edit @draft}
      key={station_id}
      on.submit={
        _ = await Server.jobs.add(form)
        on.close()
      }
    >
      <h2>"Add a job"</h2>
      <JobFields job={edit @draft} stations={stations}/>
      <FormButtons submit="Add job" on.cancel={on.close()}/>
    </form>
  </Dialog>
}

view EditJobDialog(job: ListedJob, stations: [ListedStation], on.close) {
  var draft = Draft.of(job.details)

  <Dialog class="form-dialog" aria-label="Edit a job" on.close={on.close()}>
    <form
      edits={edit @draft}
      key={job.id}
      on.submit={
        await Server.jobs.update(job.id, form)
        on.close()
      }
    >
      <h2>"Edit a job"</h2>
      <JobFields job={edit @draft} stations={stations} saved_usual={job.usual_person}/>
      <FormButtons submit="Save" on.cancel={on.close()}/>
    </form>
  </Dialog>
}

view JobFields(
  edit job: Draft<JobDetails>,
  stations: [ListedStation],
  saved_usual: Person? = none,
) {
  <Field label="Job" value={edit @job.name} required autofocus/>
  <Field label="Minutes" inputmode="numeric" value={edit @job.minutes} required/>
  <label>
    "Station"
    <select value={edit @job.station_id}>
      for station in stations {
        <option value={station.id}>
          "{station.details.name}, closing at {wording.clock(station.closes)}"
        </option>
      }
    </select>
  </label>
  <div>
    <label>
      "Not before"
      <input type="time" aria-label="Not before" value={edit @job.not_before}/>
      <small>"Leave this blank if it can start as soon as its station closes."</small>
    </label>
  </div>
  <UsualPersonField id={edit @job.usual_person_id} saved={saved_usual}/>
  <label><input type="checkbox" checked={edit @job.is_one_off}/>"Tonight only"</label>
}

// Whoever is saved is offered even if they've since been disabled, so that the form can be sent.
view UsualPersonField(edit id: Draft<Text?>, saved: Person?) {
  live everyone = Server.people.list()
  live offered = {
    var choices = (@everyone else [])
      .filter(person => not person.is_disabled and saved?.id != person.id)
      .map(person => Person { id: person.id, name: person.name })
    if saved is some(person) { choices.push(person) }
    choices.sorted_by(person => person.name)
  }

  <div>
    <label>
      "Usually done by"
      <select aria-label="Usually done by" value={edit @id}>
        <option value="">"Nobody in particular"</option>
        for person in @offered { <option value={person.id}>{person.name}</option> }
      </select>
      <small>"It becomes their claim when they join the crew, if it's free and fits."</small>
    </label>
  </div>
}
