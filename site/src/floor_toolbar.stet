// What a host can do to their whole course, or else why this one isn't theirs to change.
import icons { Icon }
import ./layout { IconButton }
import ./room { room }
import ./start_over { StartOverButton }

pub view FloorToolbar(here: room) {
  <div class="row floor-toolbar">
    if here.may_arrange {
      <p class="muted">"Drag a guest to a seat, or choose one and then the other."</p>
      <div class="row end">
        <IconButton
          icon={icons.undo_2}
          label="Undo"
          disabled={not here.can_undo}
          on.click={here.undo_change()}
        />
        <IconButton
          icon={icons.redo_2}
          label="Redo"
          disabled={not here.can_redo}
          on.click={here.redo_change()}
        />
        <StartOverButton here={here}/>
      </div>
    } else if here.board.is_locked {
      <Icon name={icons.lock}/>
      <p class="muted">"The plan is locked, so nobody can be moved."</p>
    } else {
      <Icon name={icons.eye}/>
      <p class="muted">
        "Only {here.board.hosts.get(here.course.id)?.name else "an organizer"} can change this course."
      </p>
    }
  </div>
}
