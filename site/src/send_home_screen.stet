// The preview that a manager sees before sending someone home.
import calls
import calls { Seen }
import icons { Icon }
import router
import time { TimeOfDay }
import widgets/toasts
import ../../share/outcome { Outcome }
import ../../src/kitchen_clock { Minute }
import ../../src/send_home { Preview }
import ./consequences { Consequences }
import ./layout { Shell }
import ./reading
import ./shortages { Shortages }
import ./timeline { Timeline }
import ./wording { clock }

// With no `at`, the person would leave now.
view SendHomeScreen(
  person_id: Text,
  edit at: TimeOfDay? = none,
) at "/send-home/{person_id}" in Shell {
  live preview = await Server.send_home.preview(person_id, @at)

  person = reading.member(@preview.before, person_id) else return

  <title>"Send {person.name} home?"</title>
  <header>
    <hgroup>
      <h1>"Send {person.name} home early?"</h1>
      <p>"Due to leave at {clock(person.leaves)}. Nothing changes until you confirm."</p>
    </hgroup>
    <a class="button ghost wide-only" href="/"><Icon name={icons.arrow_left}/>"Back to tonight"</a>
  </header>
  <div class="when">
    <button aria-pressed={@at is none} on.click={@at = none}>"Now"</button>
    if @preview.verdict is :free_at(time) {
      <button aria-pressed={@at == time.clock} on.click={@at = time.clock}>
        "{clock(time)}, when they can be spared"
      </button>
    }
    <label>"Or at" <input type="time" value={edit @at}/></label>
  </div>
  if @preview.outcome is some(outcome) {
    <Decision
      key={"{outcome.asked?.ms_since_midnight() else -1}"}
      name={person.name}
      outcome={outcome}
      preview={@preview}
    />
  } else {
    <p class="empty">"{person.name} will already have left by then."</p>
  }
}

// Its caller keys this by the time that was asked about, so that picking another isn't taken for
// someone else's change.
view Decision(name: Str, outcome: Outcome, preview: Preview) {
  live decision = deciding_on_outcome(outcome, preview.before.now.minute)
  live answer = answer_to(outcome, preview.is_needed_for_cover)
  live when: Text = if preview.leaves == preview.before.now {
    "now"
  } else {
    "at {clock(preview.leaves)}"
  }

  <div class="card answer" class.costly={@answer is not :spared}>
    <p role="status">
      <Icon name={if @answer is :spared { icons.circle_check } else { icons.triangle_alert }}/>
      match @answer {
        :loses(count) => "{count.with_noun("job", "jobs")} would no longer fit."
        :loses_if_freed(count) => {
          jobs = count.with_noun("job", "jobs")
          "{jobs} would need {name} once the stuck claims were freed."
        }
        :needed_for_cover => "{name} is needed for cover."
        :spared => "{name} can be spared {@when}."
      }
    </p>
    <button
      class={if @answer is :spared { "primary" } else { "danger" }}
      on.click={
        notice: Text = "{name} can go home {@when}."
        await Server.send_home.confirm(@decision.decide())
        toasts.show(notice, kind: :success)
        router.push("/")
      }
    >
      "Send {name} home {@when}"
    </button>
  </div>
  <Shortages opening="The kitchen would be" stretches={outcome.shortages}/>
  <Consequences name={name} outcome={outcome} preview={preview}/>
  <Timeline
    title="The plan afterward"
    schedule={preview.after}
    marked={outcome.moves.map(move => move.job_id)}
  />
}

// The first of the three tests for going home that fails, with how many jobs fail it.
type Answer = loses(count: Int) | loses_if_freed(count: Int) | needed_for_cover | spared

fn answer_to(outcome: Outcome, is_needed_for_cover: Bool) -> Answer {
  lost = outcome.moves_that_are(:lost)
  if not lost.is_empty() { return :loses(lost.size) }
  if not outcome.lost_if_freed.is_empty() { return :loses_if_freed(outcome.lost_if_freed.size) }
  if is_needed_for_cover { :needed_for_cover } else { :spared }
}

// `calls.deciding_on` stops the next press after any change to what it's given. So this goes on
// giving it the outcome that the manager has seen, for as long as only time has passed.
helper deciding_on_outcome(outcome: Outcome, now: Minute) {
  var seen = outcome
  live current = if @seen.as_of(now) == outcome { @seen } else { outcome }
  live decision = calls.deciding_on(@current)

  // Call this at each press.
  pub fn decide() -> Seen<Outcome> {
    @seen = @current
    @decision.seen
  }
}
