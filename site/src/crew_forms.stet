// Entering and changing leaving times.
import calls
import editing { Draft }
import widgets/dialog { Dialog }
import ../../src/crew
import ../../src/schedule { Member }
import ./layout { Field, FormButtons }

// For a viewer who isn't on tonight's crew yet.
pub view JoinCrewForm(person_id: Str) {
  <form class="card join" on.submit={await Server.crew.add(person_id, form)}>
    <hgroup>
      <h2>"Closing tonight?"</h2>
      <p>"Say when you leave, and the plan will count you in."</p>
    </hgroup>
    <Field label="I leave at" name="leaves" type="time" required/>
    <button class="primary">"Count me in"</button>
  </form>
}

pub view AddPersonDialog(on.close) {
  live people = Server.crew.not_on_crew()

  <Dialog class="form-dialog" aria-label="Add someone" on.close={on.close()}>
    <form
      on.submit={
        await Server.crew.add(form)
        on.close()
      }
    >
      <h2>"Add someone to tonight's crew"</h2>
      <label>
        "Who"
        <select name="person_id" aria-label="Who" required>
          <option value="">"Choose someone"</option>
          for person in @people else [] { <option value={person.id}>{person.name}</option> }
        </select>
        <small>"To add someone new, invite them under People."</small>
      </label>
      <Field label="Leaves at" name="leaves" type="time" required/>
      <FormButtons submit="Add to crew" on.cancel={on.close()}/>
    </form>
  </Dialog>
}

pub view LeavingDialog(person: Member, on.close) {
  var draft = Draft.of(person.entered)
  live decision = calls.deciding_on(person.entered)

  <Dialog class="form-dialog" aria-label="Leaving time" on.close={on.close()}>
    <form
      edits={edit @draft}
      key={person.id}
      on.submit={
        await Server.crew.set_leaving(person.id, form)
        on.close()
      }
    >
      <h2>"{person.name}'s leaving time"</h2>
      <Field label="Leaves at" type="time" value={edit @draft} required autofocus/>
      <p>
        <button
          type="button"
          class="link"
          on.click={await Server.crew.remove(person.id, @decision.seen)}
        >
          "Not closing tonight after all"
        </button>
      </p>
      <FormButtons submit="Save" on.cancel={on.close()}/>
    </form>
  </Dialog>
}
