// The plan as a drawing: a lane for each station that's still in use, one for the short stretches,
// and one for each person.
import icons { Icon }
import ../../src/schedule { ListedStation, Member, Schedule }
import ./reading
import ./wording
import ./wording { clock }

// The minutes at the drawing's two edges.
data Span { from: Int, to: Int }

// How far across the drawing a minute falls, as a percentage.
fn Span.place(self, minute: Int) -> F64 {
  F64(minute.clamp(@from, @to) - @from) * 100.0 / F64(@to - @from)
}

// `marked` has the ids of jobs to draw attention to.
pub view Timeline(title: Str, schedule: Schedule, marked: [Text] = []) {
  [first, .., last] = schedule.axis else return
  span = Span { from: first.minute, to: last.minute }

  <section>
    <h2>{title}</h2>
    <div class="card scroller" role="group" aria-label="Timeline" tabindex="0">
      <div class="timeline">
        <div class="axis">
          for mark in schedule.axis key mark.minute {
            <div class="mark" style.left="{span.place(mark.minute)}%">
              <span>{clock(mark)}</span>
            </div>
          }
          if schedule.now.minute >= span.from {
            <div class="now" style.left="{span.place(schedule.now.minute)}%"></div>
          }
        </div>
        for station in schedule.stations
            if not station.is_closed and station.closes.minute > span.from {
          <StationLane station={station} hue={reading.hue(schedule, station.id)} span={span}/>
        }
        if not schedule.shortages.is_empty() { <ShortageLane schedule={schedule} span={span}/> }
        for person in schedule.crew if not reading.has_left(schedule, person) {
          <PersonLane person={person} schedule={schedule} span={span} marked={marked}/>
        }
      </div>
    </div>
  </section>
}

view StationLane(station: ListedStation, hue: Int, span: Span) {
  live takes = wording.takes(station.details.people)

  <div class="lane station-lane tone-{hue}">
    <span class="label">{station.details.name}</span>
    <span class="takes" role="img" aria-label={@takes} data-tip={@takes}>
      <Icon name={icons.user}/>"{station.details.people}"
    </span>
    <div class="track">
      <div class="in-use" style.width="{span.place(station.closes.minute)}%">
        <span>"In use until {clock(station.closes)}"</span>
      </div>
    </div>
  </div>
}

view ShortageLane(schedule: Schedule, span: Span) {
  <div class="lane shortage-lane">
    <span class="label">"Cover"</span>
    <div class="track">
      for stretch in schedule.shortages key stretch.end.minute {
        <div
          class="shortage"
          style.left="{span.place(stretch.start?.minute else schedule.now.minute)}%"
          style.right="{100.0 - span.place(stretch.end.minute)}%"
          data-tip="Short by {stretch.missing} {wording.during(stretch)}"
          tabindex="0"
        >
          <span>"Short by {stretch.missing}"</span>
        </div>
      }
    </div>
  </div>
}

view PersonLane(person: Member, schedule: Schedule, span: Span, marked: [Text]) {
  <div class="lane person-lane">
    <span class="label">{person.name}</span>
    <div class="track">
      for (job, turn) in reading.turns_for(schedule, person.id) key job.id {
        <div
          class="bar tone-{reading.hue(schedule, job.details.station_id)}"
          class.marked={marked.has(job.id)}
          style.left="{span.place(turn.start.minute)}%"
          style.right="{100.0 - span.place(turn.end.minute)}%"
          data-tip="{job.details.name}, {clock(turn.start)} to {clock(turn.end)}"
          tabindex="0"
        >
          <span>{job.details.name}</span>
        </div>
      }
      if person.leaves.minute < span.to {
        <div class="away" style.left="{span.place(person.leaves.minute)}%">
          <span>"Leaves {clock(person.leaves)}"</span>
        </div>
      }
    </div>
  </div>
}
