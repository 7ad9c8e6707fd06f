// The first screen lists the dinners that someone organizes or hosts a course of.
import icons { Icon }
import locale
import time
import ../../src/account
import ../../src/dinners { Summary }
import ./dinner_details { NewDinnerDialog, when_and_where }
import ./layout { Shell }

view DinnersScreen() at "/" in Shell {
  live summaries = await Server.dinners.list()
  live is_organizer = await Server.account.is_organizer()
  var today = locale.local_date(Clock.now()) else time.date(Clock.now())
  var is_adding = false
  live coming = @summaries.filter(it => it.details.date >= @today)
  live past = @summaries.filter(it => it.details.date < @today).reversed()

  <title>"Dinners"</title>
  <main class="flow">
    <header>
      <h1>"Dinners"</h1>
      if @is_organizer {
        <button class="primary" on.click={@is_adding = true}>
          <Icon name={icons.plus}/>"Plan a dinner"
        </button>
      }
    </header>
    if @coming.is_empty() {
      <div class="empty">
        <Icon name={icons.utensils_crossed}/>
        <h2>"No dinners are coming up"</h2>
        if @is_organizer {
          <p>"Plan one, enter its guests and tables, and give each course a host."</p>
        } else {
          <p>"When an organizer gives you a course to host, its dinner will be here."</p>
        }
      </div>
    } else {
      <ul class="dinners coming">
        for summary in @coming { <DinnerCard summary={summary}/> }
      </ul>
    }
    if not @past.is_empty() {
      <h2>"Past dinners"</h2>
      <ul class="dinners past">
        for summary in @past { <DinnerCard summary={summary}/> }
      </ul>
    }
    if @is_adding { <NewDinnerDialog on.close={@is_adding = false}/> }
  </main>
}

view DinnerCard(summary: Summary) {
  live details = summary.details

  <li class="card">
    <div class="day" aria-hidden="true">
      <small>{locale.month_name(@details.date.month, short: true)}</small>
      "{@details.date.day}"
    </div>
    <div class="about">
      <h3><a href="/dinners/{summary.id}">{@details.title}</a></h3>
      <p class="muted">{when_and_where(@details)}</p>
      <p class="row">
        <span class="size">
          "{summary.guest_count.with_noun("guest", "guests")}, "
          {summary.course_count.with_noun("course", "courses")}
        </span>
        if summary.own_course is some(name) {
          <span class="badge primary">"You host: {name}"</span>
        }
      </p>
    </div>
  </li>
}
