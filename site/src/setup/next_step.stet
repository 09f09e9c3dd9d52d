// Leads a new school's custodian through the setup, and then shows nothing.
import /src/rooms
import /src/school_day

pub view NextStep(has_things: Bool) {
  live all_rooms = Server.rooms.list()
  live time_zone = Server.school_day.time_zone()

  if @all_rooms is some([]) {
    <Step number={1} reason="Begin with the places where things get left." href="/setup/rooms">
      "List the rooms"
    </Step>
  } else if @all_rooms is not none and not has_things {
    <Step
      number={2}
      reason="Say what wanders, and where it's meant to be kept."
      href="/setup/things"
    >
      "List the things"
    </Step>
  } else if @time_zone is some(none) {
    <Step
      number={3}
      reason="Until there's a time zone, the school's day ends at midnight in UTC."
      href="/setup/clock"
    >
      "Set the time zone"
    </Step>
  }
}

view Step(number: Int, reason: Str, children: view(), ...a) {
  <div class="card row">
    <p><strong>"Step {number} of 3. "</strong> {reason}</p>
    <a class="button primary end" ...>children()</a>
  </div>
}
