import ./browser_stops { css_of, every_list, first_miss }
import ./easing { spots_of }
import ./figures { short }
import ./parsing { parsed }

// Writes out every stop with its time.
fn with_times(list: Str) -> Text {
  :lines(found) = parsed("linear({list})") else panic("it has lines")
  spots_of(found).map(it => "{short(it.progress, 4)} {short(it.time * 100.0, 4)}%").join(", ")
}

test with_times {
  "0, 0.2, 0.8 60%, 0.996"     => "0 0%, 0.2 30%, 0.8 60%, 0.996 100%"
  "0, 0.1 10%, 0.2, 0.3, 1"    => "0 0%, 0.1 10%, 0.2 40%, 0.3 70%, 1 100%"
  "0, 0.25 25% 75%, 1"         => "0 0%, 0.25 25%, 0.25 75%, 1 100%"
  "0% 0, 25% 75% 0.25, 0.5, 1" => "0 0%, 0.25 25%, 0.25 75%, 0.5 87.5%, 1 100%"
  "0, 0.25 75% 25%, 1"         => "0 0%, 0.25 75%, 1 100%"
  "0, 0.3 60%, 9, 0.7 40%, 1"  => "0 0%, 0.3 60%, 0.7 60%, 1 100%"
  "0 0% 20%, 1 80% 100%"       => "0 0%, 0 20%, 1 80%, 1 100%"
  "0.2 20%, 0.8 80%"           => "0 0%, 0.2 20%, 0.8 80%, 1 100%"
  "0 20% 20%, 1 80% 80%"       => "0 0%, 0 20%, 1 80%, 1 100%"
  "-1 -100%, 1.5 150%, 7"      => "0 0%, 1 100%"
  "5 20%, 0 20%, 1"            => "0 0%, 0 20%, 1 100%"
  "5, 0 0%, 1"                 => "0 0%, 1 100%"
  "0, 1 100%, 0.5"             => "0 0%, 1 100%, 0.5 100%"
}

test "every list of up to four stops is read as a browser plays it, however many share a time" {
  set_time_limit(120s)
  for list in every_list([0.1, 0.7, 0.3, 0.9][..each(2..=4)]) {
    motion = parsed(css_of(list)).motion()
    expect first_miss(list, 1e-9, time => motion.progress_at(time)) == none
  }
}

test "at a jump, the later stop is played, even at the very end" {
  motion = parsed("linear(0, 0.2 50%, 0.4 50%, 1 100%, 0.5)").motion()
  expect motion.progress_at(0.5).is_near(0.4, 1e-9) and motion.progress_at(1.0) == 0.5
}
