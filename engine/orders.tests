// The stages of `count` routes side by side, each of two links in series, with nothing simplified.
fn stages_of_routes(count: Int, rate: F64) -> List<Stage> {
  List.filled_by(count + 1, half_up => Stage {
    onward_rate: 2.0 * F64(count - half_up) * rate,
    finish_rate: F64(half_up) * rate,
  })
}

fn log_chance_all_routes_down(count: Int, q: F64) -> F64 { F64(count) * (2.0 * q - q * q).ln() }

test "a few stages are added up exactly" {
  (count, q) = (each(1, 2, 7), each(0.99, 0.3, 1e-9))
  var rng = random.new(0)
  found = log_chance_unfinished(stages_of_routes(count, -q.ln()), edit rng)
  expect found.is_near(log_chance_all_routes_down(count, q), 1e-9)
}

test "many stages are added up correctly on average" {
  (count, q) = (60, each(0.9, 0.6))
  var rng = random.new(0), total = 0.0
  stages = stages_of_routes(count, -q.ln())
  for _ in 0..400 {
    total += (log_chance_unfinished(stages, edit rng) - log_chance_all_routes_down(count, q)).exp()
  }

  expect (total / 400.0).is_near(1.0, 0.08)
}

test "a cut that's never repaired is certain to be late" {
  var rng = random.new(0)
  stages = [
    Stage { onward_rate: 3.0, finish_rate: 0.0 },
    Stage { onward_rate: 0.0, finish_rate: 0.0 },
  ]
  expect log_chance_unfinished(stages, edit rng) == 0.0
}
