// Every call on a shared controller is one step. So whatever cores do at once, their answers and
// the final state are what a plain controller gives for the same calls in some order. And a call
// that's stopped is either not begun or finished.

import cores
import tasks
import vic { Controller, Snapshot }
import vic/multicore { Processors }
import ./subject { new_controller }

// There are few processors and one vector, so that most calls clash.
type Number = Int where 0 <= it < 3

type Call =
  | move(Number, Number)
  | raise(Number)
  | reset(Number)
  | set_asserted(Number, Bool)
  | set_disabled(Number, Bool)
  | offered(Number)
  | count_pending

type Calls = List<Call> where it.size <= 2

const numbers = [0, 1, 2]

fn start() -> Controller {
  var controller = new_controller(levels: 1, vectors_per_level: 1, processors: 3)
  controller.raise(0, 0)
  controller
}

fn call_shared(call: Call) -> Text {
  match call {
    :move(from, to) => "{multicore.move_pending(from, to, 0)}"
    :raise(number) => "{Processors.raise(number, 0)}"
    :reset(number) => {
      Processors.reset(number)
      ""
    }
    :set_asserted(number, is_on) => "{Processors.set_asserted(number, 0, is_on)}"
    :set_disabled(number, is_on) => "{Processors.set_disabled(number, 0, is_on)}"
    :offered(number) => "{Processors.offered(number) is none}"
    :count_pending => {
      count = atomic Processors { numbers.count(number => Processors.is_pending(number, 0)) }
      "{count}"
    }
  }
}

fn call_plain(edit controller: Controller, call: Call) -> Text {
  match call {
    :move(from, to) => "{controller.move_pending(from, to, 0)}"
    :raise(number) => "{controller.raise(number, 0)}"
    :reset(number) => {
      controller.reset(number)
      ""
    }
    :set_asserted(number, is_on) => "{controller.set_asserted(number, 0, is_on)}"
    :set_disabled(number, is_on) => "{controller.set_disabled(number, 0, is_on)}"
    :offered(number) => "{controller.offered(number) is none}"
    :count_pending => "{controller.snapshot().count(state => not state.pending.is_empty())}"
  }
}

// Each core's answers, and each processor's final state.
data Outcome { answers: List<List<Text>>, states: List<Snapshot> }

// `order` says which core makes each call.
fn plain_outcome(plans: [Calls], order: [Int]) -> Outcome {
  var controller = start(), answers = plans.map(_ => List<Text>())
  for core in order {
    answer = call_plain(edit controller, plans[core][answers[core].size])
    answers[core].push(answer)
  }

  Outcome { answers, states: controller.snapshot() }
}

// Returns every order that keeps each core's own calls in theirs.
fn all_orders(plans: [Calls]) -> List<List<Int>> {
  var orders: List<List<Int>> = [[]]
  for _ in 0..plans.sum(plan => plan.size) {
    var longer = List<List<Int>>()
    for order in orders {
      for core, plan in plans {
        if order.count(other => other == core) < plan.size { longer.push(order + [core]) }
      }
    }

    orders = longer
  }

  orders
}

test "calls that race do what they would in some order" (to: Number, second: Calls, third: Calls) {
  plans: List<Calls> = [[:move(0, to)], second, third]
  with Processors = multicore.share(start()) {
    answers = simulate(only: [], () => cores.map(plans, plan => plan.map(call_shared)))
    outcome = Outcome { answers, states: numbers.map(number => multicore.snapshot(number)) }
    expect all_orders(plans).any(order => plain_outcome(plans, order) == outcome)
  }
}

test "a call that's stopped is either not begun or finished" (to: Number, later: Calls) {
  plan = [Call.move(0, to)] + later
  with Processors = multicore.share(start()) {
    simulate(only: [:task_panic], () => {
      _ = tasks.isolated(() => plan.map(call_shared)) catch tasks.StopReport(_) { [] }
    })

    states = numbers.map(number => multicore.snapshot(number))
    var plain = start()
    var possible: List<List<Snapshot>> = [plain.snapshot()]
    for call in plan {
      _ = call_plain(edit plain, call)
      possible.push(plain.snapshot())
    }

    expect possible.has(states)
  }
}
