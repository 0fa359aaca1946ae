// What a run is asked to do, and the state that it leads to.

import ./allocation { Weight }
import ./failure { Failure }
import ./options { Options }
import ./state { State }
import ./weights

pub type Request = divide(wanted: List<Weight>) | go_back(step: Int)

pub spec fn is_valid(request: Request) -> Bool {
  if request is :divide(wanted) { state.has_valid_weights(wanted) } else { true }
}

pub spec fn is_possible(request: Request, previous: State?) -> Bool {
  match request {
    :divide(wanted) => allocation.is_possible(wanted)
    :go_back(step) => state.has_step(previous, step)
  }
}

pub fn parse(options: Options) -> Request {
  claim if succeeds { is_valid(result) }

  if options.back_to is some(digits) {
    step = digits.parse_digits(10) else fail Failure {
      exit: :bad_input,
      message: "--back-to needs the number of a step in --previous, in plain digits",
    }

    return :go_back(step)
  }

  wanted = weights.parse(options.weights) catch e {
    fail Failure { exit: :bad_input, message: "{e}" }
  }

  :divide(wanted)
}

pub fn next_state(request: Request, previous: State?, track: Bool) -> State {
  proved require is_valid(request)
  claim succeeds == is_possible(request, previous)
  claim if succeeds {
    match request {
      :divide(wanted) => result == state.next(wanted, previous, track)
      :go_back(step) => result == state.go_back(step, previous)
    }
  }

  match request {
    :divide(wanted) => state.next(wanted, previous, track) catch refusal {
      fail Failure { exit: :impossible, message: "{refusal}" }
    }
    :go_back(step) => state.go_back(step, previous) catch reason {
      message: LogLine = match reason {
        :not_tracked => "--back-to needs a tracked --previous, and this one is plain"
        :out_of_range(last) => "--back-to needs a step from 1 to {last}, the last in --previous"
      }

      fail Failure { exit: :bad_input, message }
    }
  }
}
