// Decides which presses of "Hand in" are stopped, so that nothing goes by surprise. A lost file
// stops one, and so does each rise in the cost, which someone who is writing may not have seen.
import calls { CallError }
import router
import ../../share/tokens { cost_rose }

// What the student is taken to know. A cost is known if their form opened with it, or once a press
// has been stopped for it.
pub type PressGuard { assignment_id: Text, knows_it_costs: Bool, pub readonly file_stop: FileStop? }

// A press that was stopped for a lost file. It tells of any rise too, so that the next goes ahead.
pub data FileStop { file_name: Text, tells_of_rise: Bool }

// The server refuses a version that costs more than `known_cost`, and that's how a rise stops a
// press. `calls.deciding_on` would stop it a second time, and for a cost that has fallen.
pub type Press = stop | send(known_cost: Int)

// Each assignment's last `knows_it_costs`. Back may draw a first version's form from old results,
// and then start it over with a higher cost, which has to count as a rise too.
var knew_it_costs = Map<Text, Bool>()

pub fn PressGuard.begin(assignment_id: Text, cost: Int, is_first_version: Bool) -> PressGuard {
  is_resumed = is_first_version and router.arrival is :back_forward
  knew = if is_resumed { @knew_it_costs.get(assignment_id) } else { none }
  PressGuard { assignment_id, knows_it_costs: knew else (cost > 0), file_stop: none }
}

// A warning lapses along with its cause, so that it's given again if that comes back.
pub fn PressGuard.keep_up(edit self, cost: Int, lost_file: Text?) {
  if cost == 0 { @knows_it_costs = false }
  if @file_stop?.file_name != lost_file { @file_stop = none }
  press_guard.knew_it_costs[@assignment_id] = @knows_it_costs
}

pub fn PressGuard.press(edit self, cost: Int, lost_file: Text?) -> Press {
  if lost_file is some(file_name) and @file_stop is none {
    @file_stop = FileStop { file_name, tells_of_rise: cost > 0 and not @knows_it_costs }
    @knows_it_costs = cost > 0
    return :stop
  }

  :send(if @knows_it_costs { cost } else { 0 })
}

pub fn PressGuard.note_refusal(edit self, refusal: CallError) {
  if refusal.code == cost_rose { @knows_it_costs = true }
}
