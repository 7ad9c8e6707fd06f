// What the server saves, and the rules that it follows. Rows are held in memory, and each change is
// synced to a log on disk before the reply is sent.
import server/members
import server/private_rows { Private }
import server/saved_state
import server/store
import ./dinner { Dinner }
import ./roles { Role }

// A form shows the message that follows each `where`.
pub type UserName = Text
  where not it.is_blank() and it.char_count() <= 100, "Enter a name of up to 100 characters."

pub type State {
  // By user id. Show these to others, and not email addresses.
  pub names: store.Table<Text, UserName> = store.Table(),
  // By id, which is also each row's owner. access.stet says who may look inside one.
  pub dinners: store.Table<Text, Private<Dinner>> = store.Table(),
}

pub State is store.Tables

pub const database = saved_state.Database<State>.new()

// Users sign in with an email address that they've shown is theirs. Their session is in a cookie.
pub const store_options: saved_state.Options = saved_state.Options {
  members: members.Options {
    token_transport: :cookie,
    names: :confirmed_emails,
    // So that an admin who leaves can be removed by another. Any admin can then demote or disable
    // the rest, so say that in your README.
    top_role: Role.admin.rank(),
  },
}

pub State is saved_state.Stored {
  keeps_members = true
  keeps_jobs = true
  staff_role = Role.organizer.rank()  // The lowest rank for an export that takes `Staff`.

  // This runs after every change, whichever mutation, job or sign-up made it. If a rule is broken,
  // nothing is saved.
  fn rules(before: State, after: State, edit tx: saved_state.Tx) {
    State { names, dinners } = after

    only_own_name = names.all_changes(before.names, (member_id, _, _) => member_id == tx.user_id)
    tx.guard_rule(
      "only an organizer can set someone else's name",
      only_own_name or tx.role >= Role.organizer.rank(),
    )

    is_organizer = tx.role >= Role.organizer.rank()
    is_untouched = dinners.all_changes(before.dinners, (_, _, _) => false)
    kept_organizers =
      tx.keeps_rule("only an organizer can change a dinner", is_organizer or is_untouched)
    proved require kept_organizers
  }
}

pub fn State.save(edit self, id: Str, take dinner: Dinner) { @dinners.put(id, Private(id, dinner)) }
