// Lemmas for the claims about training.
part of training

proof fn questions_stay(requests: [Request], count: Int, skipped: Int) {
  require 0 <= count <= requests.size
  claim questions_in(requests[..count], skipped).is_prefix_of(questions_in(requests, skipped))

  if count < requests.size {
    questions_stay(requests[..requests.size - 1], count, skipped)
  }
}

proof fn events_add_up(first: [Request], second: [Request]) {
  claim identical(events_in(first + second), events_in(first) + events_in(second))

  if second.size > 0 { events_add_up(first, second[..second.size - 1]) }
}

proof fn groups_add_up(start: Model, first: [Request], second: [Request], skipped: Int) {
  require skipped >= 0

  spec left = max(skipped - events_in(first).size, 0)
  claim events_in(first + second).size == events_in(first).size + events_in(second).size
  claim identical(
    model_after(model_after(start, first, skipped), second, left),
    model_after(start, first + second, skipped),
  )

  events_add_up(first, second)
}
