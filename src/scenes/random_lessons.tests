// Whole lessons of random steps, in which every line has to agree with the plain model.
import server/scenarios
import ./helpers/lesson { lesson_clients, lesson_experiments, with_lesson }
import ./helpers/model { Experiment, TrialId }

with scenarios

test "in a random lesson, every line that anyone is sent agrees with a plain model" {
  set_time_limit(120s)
  with_lesson(lesson_experiments, each(0..30), (edit lesson) => {
    for _ in 0..5 {
      for _ in 0..21 { lesson.take_random_step() }
      lesson.audit()
    }
  })
}

// `stet test --for` gives this one new seeds.
test "so does a shorter lesson from any seed" (seed: Int) {
  set_time_limit(120s)
  with_lesson(lesson_experiments, seed, (edit lesson) => {
    for _ in 0..40 { lesson.take_random_step() }
    lesson.audit()
  })
}

test "however links are made and removed, only the present ones decide what anyone is sent" {
  set_time_limit(120s)

  // There are enough for long chains and rings, and some names begin with another.
  names: List<Text> = ["a", "a-b", "a0", "ab", "b", "c"]
  experiments = names.map(name => Experiment { name, step: 1_000, places: 0, unit: "g" })
  with_lesson(experiments, each(0..8), (edit lesson) => {
    // Ann sees each experiment before it measures the next, so most links change a standing.
    for experiment in names {
      for group in ["bo", "ann"] {
        outcome = lesson.class.publish(TrialId { experiment, group, number: 1 }, 0)
        lesson.request(group, "PUBLISH {experiment} 1 0", outcome)
      }

      for connection in ["teacher", "ann", "cy"] { lesson.subscribe(connection, experiment) }
    }

    for _ in 0..50 { lesson.change_random_link() }
    lesson.restart()
    for _ in 0..5 { lesson.change_random_link() }
    lesson.audit()
  })
}

test "however the number rises and falls, each group is sent and marked as the model says" {
  set_time_limit(120s)
  with_lesson(lesson_experiments[..2], each(0..30), (edit lesson) => {
    // With few subscribers, groups stay independent for long enough to be shut out again.
    for step in 0..60 {
      client = lesson.pick(lesson_clients[1..])
      experiment = lesson.pick(["a", "a", "b"])
      match lesson.rng.below(20) {
        0 => lesson.subscribe(client.connection, experiment)
        1 => lesson.change_random_link()
        2..=5 => lesson.require_trials(experiment, 1 + lesson.rng.below(2 + step / 15))
        6..=9 => lesson.compare(client, experiment)
        else => lesson.commit_random_value(client, experiment)
      }

      for asker in [lesson_clients[0], client] { lesson.check_progress(asker, experiment) }
    }

    lesson.audit()
  })
}
