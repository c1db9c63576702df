// What the server saves, and the rules that every change has to follow.
import time { Date }
import server/members
import server/saved_state
import server/store
import ./kitchen_clock { KitchenClock }
import ./roles { Role }

// A form shows the message that follows each `where`.
pub type UserName = Text
  where not it.is_blank() and it.char_count() <= 100, "Enter a name of up to 100 characters."

// A night's list exists once a manager has started it.
pub data Night { started_by: Text }

// Everyone who works in the kitchen may see all of these rows.
pub type State {
  pub zone: Text = "UTC",                                  // the name of the kitchen's time zone
  pub names: store.Table<Text, UserName> = store.Table(),  // by account id
  pub nights: store.Table<Date, Night> = store.Table(),
}

pub State is store.Tables

// The clock of the night that's under way.
pub fn State.clock(self, now: Moment) -> KitchenClock {
  KitchenClock.at(@zone, now) else panic("only a known zone is saved")
}

pub const database = saved_state.Database<State>.new()

// Users sign in with an email address that they've shown is theirs. Their session is in a cookie.
pub const store_options: saved_state.Options = saved_state.Options {
  members: members.Options {
    token_transport: :cookie,
    names: :confirmed_emails,
    top_role: Role.owner.rank(),  // so that an owner who leaves can be removed by another
  },
}

pub State is saved_state.Stored {
  keeps_members = true
  keeps_jobs = true
  staff_role = Role.manager.rank()  // The lowest rank for an export that takes `Staff`.

  // This runs after every change. If a rule is broken, nothing is saved.
  fn rules(before: State, after: State, edit tx: saved_state.Tx) {
    State { zone, names, nights } = after
    is_manager = tx.role >= Role.manager.rank()

    only_own_name = names.all_changes(before.names, (member_id, _, _) => member_id == tx.user_id)
    tx.guard_rule("only a manager can set someone else's name", is_manager or only_own_name)

    same_setup = zone == before.zone and nights.all_changes(before.nights, (_, _, _) => false)
    kept_setup = tx.keeps_rule("only a manager can set up a night", is_manager or same_setup)
    proved require kept_setup
  }
}
