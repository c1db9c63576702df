// The nights that are over, and what happened on one of them.
import avatar { Avatar }
import icons { Icon }
import locale
import time { Date }
import extra/data_table
import ../../src/history { PastJob, PastShift }
import ./layout { Shell }

view HistoryScreen() at "/nights" in Shell {
  live nights = await Server.history.list()
  live columns = [
    data_table.column("date", "Night"),
    data_table.column("crew", "Crew"),
    data_table.column("sent_home", "Sent home early"),
    data_table.column("done", "Jobs done"),
    data_table.column("undone", "Left undone"),
  ]
  live table = data_table.table(@nights, night => "{night.date}", @columns, default_sort: "-date")

  <title>"Past nights"</title>
  <h1>"Past nights"</h1>
  <data_table.Table
    table={@table}
    label="Past nights"
    empty="A night appears here at 6:00 the next morning."
  >
    view cell(night, field) {
      match field {
        "date" => <a class="row-link" href="/nights/{night.date}">
          {locale.date(night.date, :full)}
        </a>
        "undone" if night.undone > 0 => <span class="badge danger">"{night.undone}"</span>
        else => "{@table.cell_text(night, field)}"
      }
    }
  </data_table.Table>
  <data_table.Footer table={@table}/>
}

view PastNightScreen(date: Date) at "/nights/{date}" in Shell {
  live night = await Server.history.night(date)
  live undone = @night.jobs.filter(job => job.tick is none)

  <title>{locale.date(date)}</title>
  <header>
    <hgroup>
      <h1>{locale.date(date, :full)}</h1>
      <p>"List started by {@night.started_by}"</p>
    </hgroup>
    <a class="button ghost" href="/nights"><Icon name={icons.arrow_left}/>"Past nights"</a>
  </header>
  <div class="columns panels">
    <section class="card wide past-jobs">
      <h2>
        "{@night.jobs.size - @undone.size} of {@night.jobs.size.with_noun("job", "jobs")} done"
      </h2>
      <ul class="list">
        for job in @night.jobs { <PastJobRow job={job}/> }
      </ul>
    </section>
    <section class="card past-crew">
      <h2>"The crew"</h2>
      if @night.crew.is_empty() { <p class="muted">"Nobody entered a leaving time."</p> }
      <ul class="list">
        for shift in @night.crew { <PastShiftRow shift={shift}/> }
      </ul>
    </section>
  </div>
}

view PastJobRow(job: PastJob) {
  <li>
    <div>{job.name} " " <small>{job.station}</small></div>
    " "
    if job.tick is some(tick) {
      <span class="muted">"{tick.by} · {locale.time(tick.at)}"</span>
    } else if job.holder is some(holder) {
      <span class="badge danger">"Claimed by {holder}, not done"</span>
    } else {
      <span class="badge danger">"Not done"</span>
    }
  </li>
}

view PastShiftRow(shift: PastShift) {
  <li>
    <Avatar name={shift.name}/>
    <div>
      {shift.name} " "
      <small>
        if shift.was_sent_home { "Sent home at" } else { "Until" }
        " {locale.time(shift.left)} · {shift.jobs_done.with_noun("job", "jobs")}"
      </small>
    </div>
  </li>
}
