// Who is waiting for a thing.
import /src/finder { ThingCard }
import /src/lines { Waiter }
import ../thing_parts { held_by_me }

pub view Line(thing: ThingCard, waiters: [Waiter]) {
  <div class="line">
    if waiters.is_empty() {
      <p class="muted">"Nobody is waiting for it."</p>
    } else {
      <strong>"Waiting"</strong>
      <ol aria-label="Who's next">
        for i, waiter in waiters key i { <li class.me={waiter.is_me}>{waiter.name}</li> }
      </ol>
    }
    if waiters.any(waiter => waiter.is_me) {
      <LeaveButton thing_id={thing.id}/>
    } else if held_by_me(thing) is none {
      <button on.click={await Server.lines.join(thing.id)}>"I need it next"</button>
    }
  </div>
}

pub view LeaveButton(thing_id: Text) {
  <button on.click={await Server.lines.leave(thing_id)}>"Leave the line"</button>
}
