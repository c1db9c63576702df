// The preview that a manager sees before sending someone home.
import calls
import icons { Icon }
import router
import time { TimeOfDay }
import widgets/toasts
import ../../share/shortage
import ../../src/send_home { Outcome, Preview }
import ./consequences { Consequences }
import ./layout { Shell }
import ./reading
import ./shortages { Shortages }
import ./timeline { Timeline }
import ./wording { clock }

// With no `at`, the person would leave now.
view SendHomeScreen(
  person_id: Text,
  edit at: TimeOfDay? = none,
) at "/send-home/{person_id}" in Shell {
  live preview = await Server.send_home.preview(person_id, @at)

  person = reading.member(@preview.before, person_id) else return

  <title>"Send {person.name} home?"</title>
  <header>
    <hgroup>
      <h1>"Send {person.name} home early?"</h1>
      <p>"Due to leave at {clock(person.leaves)}. Nothing changes until you confirm."</p>
    </hgroup>
    <a class="button ghost wide-only" href="/"><Icon name={icons.arrow_left}/>"Back to tonight"</a>
  </header>
  <div class="when">
    <button aria-pressed={@at is none} on.click={@at = none}>"Now"</button>
    if @preview.verdict is :free_at(time) {
      <button aria-pressed={@at == time.clock} on.click={@at = time.clock}>
        "{clock(time)}, when they can be spared"
      </button>
    }
    <label>"Or at" <input type="time" value={edit @at}/></label>
  </div>
  if @preview.outcome is some(outcome) {
    <Decision
      key={"{outcome.asked?.ms_since_midnight() else -1}"}
      name={person.name}
      outcome={outcome}
      preview={@preview}
    />
  } else {
    <p class="empty">"{person.name} will already have left by then."</p>
  }
}

// Its caller keys this by the time that was asked about, so that picking another isn't taken for
// someone else's change.
view Decision(name: Str, outcome: Outcome, preview: Preview) {
  // A stretch that only begins or ends isn't a change, so it doesn't stop the next press.
  var earlier = outcome
  live aged = Outcome {
    ..@earlier,
    shortages: shortage.as_of(@earlier.shortages, preview.before.now.minute),
  }

  live decided = if @aged == outcome { @earlier } else { outcome }
  live decision = calls.deciding_on(@decided)
  live lost = outcome.moves.count(move => move.to is none)
  live is_spare =
    @lost == 0 and outcome.lost_if_freed.is_empty() and not preview.is_needed_for_cover
  live when: Text = if preview.leaves == preview.before.now {
    "now"
  } else {
    "at {clock(preview.leaves)}"
  }

  <div class="card answer" class.costly={not @is_spare}>
    <p role="status">
      if @is_spare {
        <Icon name={icons.circle_check}/> "{name} can be spared {@when}."
      } else if @lost > 0 {
        <Icon name={icons.triangle_alert}/> "{@lost.with_noun("job", "jobs")} would no longer fit."
      } else if outcome.lost_if_freed.is_empty() {
        <Icon name={icons.triangle_alert}/> "{name} is needed for cover."
      } else {
        jobs = outcome.lost_if_freed.size.with_noun("job", "jobs")
        <Icon name={icons.triangle_alert}/>
        "{jobs} would need {name} once the stuck claims were freed."
      }
    </p>
    <button
      class={if @is_spare { "primary" } else { "danger" }}
      on.click={
        @earlier = @decided
        notice: Text = "{name} can go home {@when}."
        await Server.send_home.confirm(@decision.seen)
        toasts.show(notice, kind: :success)
        router.push("/")
      }
    >
      "Send {name} home {@when}"
    </button>
  </div>
  <Shortages opening="The kitchen would be" stretches={outcome.shortages}/>
  <Consequences outcome={outcome} preview={preview}/>
  <Timeline
    title="The plan afterward"
    schedule={preview.after}
    marked={outcome.moves.map(move => move.job_id)}
  />
}
