// Lays out the tasks that bound a formula, in the order that a walk does them.
import ./placement { Placed, Scope, outermost, place_steps }
import ./sides { Differences }
import ./steps { Node }

pub type Task =
  | bound(Size)  // Bound a step that isn't a choice.
  | enter(Size)
  | leave(Size)
  | join(Size, Size)  // Bound a choice, from the scopes of its passing and its failing branch.

pub data Plan { scopes: List<Scope>, tasks: List<Task>, differences: Differences }

pub fn plan_for(nodes: [Node]) -> Plan {
  differences = Differences(nodes)
  placement = place_steps(nodes, differences)
  Plan { tasks: tasks_for(placement.steps), scopes: placement.scopes, differences }
}

// A branch's own tasks come between entering and leaving it.
fn tasks_for(steps: [List<Placed>]) -> List<Task> {
  var tasks = List<Task>(), stack = List<Task>()
  push_tasks(edit stack, steps[outermost])
  while stack.pop() is some(task) {
    tasks.push(task)
    if task is :enter(branch) {
      stack.push(:leave(branch))
      push_tasks(edit stack, steps[branch])
    }
  }

  tasks
}

// A scope's steps are listed from the last, so its first task ends up on top.
fn push_tasks(edit stack: List<Task>, steps: [Placed]) {
  for placed in steps {
    match placed {
      :step(at) => stack.push(:bound(at))
      :choice(passing, failing) => {
        stack.extend([:join(passing, failing), :enter(passing), :enter(failing)])
      }
    }
  }
}
