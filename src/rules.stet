// The tests that `State.rules` makes of every change. Each compares the State before the change
// with the State after it.
import ./state { State }

pub fn leaves_show_alone(before: State, after: State) -> Bool {
  after.show == before.show
    and after.last_label_id == before.last_label_id
    and after.labels.all_changes(before.labels, (_, _, _) => false)
}
