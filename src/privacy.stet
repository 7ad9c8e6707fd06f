// Proves that no reply tells a stranger anything about a dinner, even that it exists. Nothing calls
// this code. It makes one call on two servers that differ in such dinners, and compares the
// replies.
import calls { CallError, Edit }
import error
import server/backend { User }
import ../share/plan { CourseId }
import ../share/tally { Measure }
import ./access { Opened }
import ./account
import ./dinner { Dinner }
import ./dinners { Board, Summary }
import ./roles { Role }
import ./seats { Seats }
import ./state { dinner_in, State, UserName }

// Every export that's given the saved data and doesn't take `Staff`. Add a case for each new one.
pub type Call =
  | list
  | board(id: Text)
  | arrange(id: Text, course_id: CourseId, seen: Seats, wanted: Seats)
  | improve(id: Text, course_id: CourseId, seen: Seats, wanted: Seats, aim: Measure)
  | my_name
  | rename(change: Edit<UserName>)

type Reply =
  | summaries(List<Summary>)
  | board(Board)
  | name(UserName)
  | saved
  | refused(CallError)
  | failed(error.Error)

fn make(call: Call, user: User, edit db: State) -> Reply {
  match call {
    :list => :summaries(dinners.list(user, db))
    :board(id) => :board(dinners.board(user, db, id))
    :arrange(id, course_id, seen, wanted) => {
      seats.arrange(user, edit db, id, course_id, seen, wanted)
      :saved
    }
    :improve(id, course_id, seen, wanted, aim) => {
      seats.improve(user, edit db, id, course_id, seen, wanted, aim: aim)
      :saved
    }
    :my_name => :name(account.my_name(user, db))
    :rename(change) => :name(account.rename(user, edit db, change))
  }
}

fn reply_to(call: Call, user: User, edit db: State) -> Reply {
  make(call, user, edit db) catch refusal {
    match refusal {
      CallError(why) => :refused(why)
      error.Error(why) => :failed(why)
    }
  }
}

// This doesn't ask access.stet, or a mistake there would change the rule along with the code.
spec fn is_stranger(user: User, to: Dinner?) -> Bool {
  user.role < Role.organizer.rank() and not (to is some(saved) and saved.hosts.has(user.id))
}

// Whether two servers differ only in dinners that the user has no part in. Either may lack those.
spec fn differ_only_in_secrets(first: State, second: State, user: User) -> Bool {
  identical(first.names, second.names) and every id: Text {
    (one, another) = (dinner_in(first.dinners.row(id), id), dinner_in(second.dinners.row(id), id))
    identical(one, another) or (is_stranger(user, one) and is_stranger(user, another))
  }
}

// The two servers are as alike afterwards, so no series of calls tells them apart either.
pub fn hidden_dinners_change_no_reply(
  edit first: State,
  edit second: State,
  user: User,
  call: Call,
) -> ProofOnly<Bool> fails nothing {
  claim result

  spec were_alike = differ_only_in_secrets(first, second, user)
  prove if were_alike { show_the_same(first, second, user) }
  proof if were_alike {
    same_are_listed(
      first,
      second,
      user,
      access.all_to_see(first, user),
      access.all_to_see(second, user),
    )
  }

  one = reply_to(call, user, edit first)
  another = reply_to(call, user, edit second)
  proof_only(
    if were_alike {
      identical(one, another) and differ_only_in_secrets(first, second, user)
    }
  )
}

spec fn show_the_same(first: State, second: State, user: User) -> Bool {
  every id: Text {
    identical(access.shown(first, user, id), access.shown(second, user, id))
  }
}

proof fn same_are_listed(
  first: State,
  second: State,
  user: User,
  one: [Opened],
  another: [Opened],
) {
  require show_the_same(first, second, user),
    access.are_all_shown(one, first, user),
    access.are_all_shown(another, second, user)
  claim identical(one, another)

  same_members_sorted(one.map(it => it.id), another.map(it => it.id), (a, b) => a < b)
}
