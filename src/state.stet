// What the server saves, and the rules that it follows. Rows are held in memory, and each change is
// synced to a log on disk before the reply is sent.
import server/members
import server/private_rows { Private }
import server/saved_state
import server/store
import ./dinner { Dinner }
import ./roles { Role }

// A form shows the message that follows each `where`.
pub type UserName = Text
  where not it.is_blank() and it.char_count() <= 100, "Enter a name of up to 100 characters."

pub type Names = store.Table<Text, UserName>

pub type State {
  // By user id. Show these to others, and not email addresses.
  pub names: store.Table<Text, UserName> = store.Table(),
  // By id, which is also each row's owner. access.stet says who may look inside one.
  pub dinners: store.Table<Text, Private<Dinner>> = store.Table(),
}

pub State is store.Tables

pub const database = saved_state.Database<State>.new()

// Users sign in with an email address that they've shown is theirs. Their session is in a cookie.
pub const store_options: saved_state.Options = saved_state.Options {
  members: members.Options {
    token_transport: :cookie,
    names: :confirmed_emails,
    // So that an admin who leaves can be removed by another. Any admin can then demote or disable
    // the rest, so say that in your README.
    top_role: Role.admin.rank(),
  },
}

pub State is saved_state.Stored {
  keeps_members = true
  keeps_jobs = true
  staff_role = Role.organizer.rank()  // The lowest rank for an export that takes `Staff`.

  // This runs after every change, whichever mutation, job or sign-up made it. If a rule is broken,
  // nothing is saved.
  fn rules(before: State, after: State, edit tx: saved_state.Tx) {
    State { names, dinners } = after
    is_organizer = tx.role >= Role.organizer.rank()

    only_own_name = names.all_changes(before.names, (member_id, _, _) => member_id == tx.user_id)
    tx.guard_rule("only an organizer can set someone else's name", is_organizer or only_own_name)

    only_own_course = dinners.all_changes(before.dinners, (id, old_row, new_row) => {
      was = contents(old_row, id) else return false
      now = contents(new_row, id) else return false
      was.hosts.get(tx.user_id) is some(own)
        and now.plan.only_reseats(was.plan, own)
        and now == Dinner { ..was, plan: now.plan }
    })

    kept_own_course =
      tx.keeps_rule("a host can change only their own course", is_organizer or only_own_course)
    proved require kept_own_course

    // This binds organizers too, whether or not they host a course themselves.
    hosts_respected = dinners.all_changes(before.dinners, (id, old_row, new_row) => {
      was = contents(old_row, id) else return true
      now = contents(new_row, id) else return true
      respects_other_hosts(tx.user_id, was, now)
    })

    kept_out = tx.keeps_rule("nobody arranges a course that someone else hosts", hosts_respected)
    proved require kept_out

    stays_sound = dinners.all_changes(before.dinners, (id, old_row, new_row) => {
      was_sound = contents(old_row, id)?.plan.is_sound() else true
      is_sound = contents(new_row, id)?.plan.is_sound() else true
      is_sound or not was_sound
    })

    kept_sound = tx.keeps_rule(
      "every course keeps the pins, keeps guests apart or away, and has only real guests and seats",
      stays_sound,
    )
    proved require kept_sound

    stays_orderly = dinners.all_changes(before.dinners, (id, old_row, new_row) => {
      now = contents(new_row, id) else return true
      was = contents(old_row, id) else return now.has_orderly_courses()
      keeps_courses_orderly(was, now)
    })

    kept_orderly = tx.keeps_rule("each host has a real course to themselves", stays_orderly)
    proved require kept_orderly

    lock_holds = dinners.all_changes(before.dinners, (id, old_row, new_row) => {
      was = contents(old_row, id) else return true
      now = contents(new_row, id) else return not was.is_locked
      not was.is_locked or has_same_plan(was, now)
    })

    kept_lock = tx.keeps_rule("a locked plan doesn't change", lock_holds)
    proved require kept_lock
  }

  // Two of the rules only say that a good dinner stays good. This also runs when a new release
  // starts, so it covers the dinners that another one saved.
  fn invariants(before: State, after: State, edit checks: saved_state.Checks) {
    are_good = after.dinners.all_changes(before.dinners, (id, _, row) => {
      saved = contents(row, id) else return row is none
      saved.plan.is_sound() and saved.has_orderly_courses()
    })

    checks.guard_rule("every dinner has a sound plan and orderly courses", are_good)
  }
}

// The claims on the next three let most mutations' proofs pass a rule without looking inside it.
fn respects_other_hosts(user_id: Str, was: Dinner, now: Dinner) -> Bool {
  claim if identical(now.plan.courses, was.plan.courses) or now.plan.leaves_all_alone(was.plan) {
    result
  }

  was.hosts.all(
    (_, hosted) => was.hosts.get(user_id) == hosted or now.plan.leaves_alone(was.plan, hosted)
  )
}

fn keeps_courses_orderly(was: Dinner, now: Dinner) -> Bool {
  spec has_same_courses =
    identical(now.plan.courses, was.plan.courses) or now.plan.has_courses_of(was.plan)
  claim if has_same_courses and identical(now.hosts, was.hosts) { result }

  now.has_orderly_courses() or not was.has_orderly_courses()
}

fn has_same_plan(was: Dinner, now: Dinner) -> Bool {
  claim if identical(now.plan, was.plan) and identical(now.brought_in, was.brought_in) { result }

  now.plan == was.plan and now.brought_in == was.brought_in
}

// What a row holds. The claims that name this let a rule's proof follow a dinner out of its row and
// back in, without looking inside all the functions that a mutation calls.
pub spec fn dinner_in(row: Private<Dinner>?, id: Str) -> Dinner? {
  opaque

  claim if row is none { result is none }

  (try row).read(private_rows.read_as(id))
}

fn contents(row: Private<Dinner>?, id: Str) -> Dinner? {
  claim identical(result, dinner_in(row, id))

  (try row).read(private_rows.read_as(id))
}

fn row_for(id: Str, take dinner: Dinner) -> Private<Dinner> {
  claim identical(dinner_in(result, id), some(old dinner))

  Private(id, dinner)
}

pub fn State.add(edit self, id: Str, take dinner: Dinner) {
  @dinners.insert(id, row_for(id, dinner))
}

pub fn State.save(edit self, id: Str, take dinner: Dinner) { @dinners.put(id, row_for(id, dinner)) }
