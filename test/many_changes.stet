// Times replacing and withdrawing prompts in a builder of half a million, and checks its tables.
import tailtable { Builder, ChangeRefused }

const prompt_count = 41_667
const slot_count = 12 * prompt_count
const last_round = 5

// This leaves room for a slow machine. Changes that each moved the other prompts would take hours.
const time_limit = 20s

// From one round to the next, some texts grow and some shrink.
fn wording(n: Int, round: Int) -> Text { "{"é".repeat((n + 7 * round) % 16)}{n} in round {round}" }

fn expect_quick(title: Str, work: fn() fails ChangeRefused) {
  started = Clock.monotonic()
  work()
  took = Clock.monotonic() - started
  Console.print("{title}: {took}")
  if took > time_limit { panic("that was too slow") }
}

// The table has to be the one that adding just every nth prompt's last wording gives.
fn expect_just_every(nth: Int, builder: Builder) {
  var afresh = Builder(prompt_count)
  for n in 0..slot_count {
    if n % nth == 0 { afresh.add(n % 12, n / 12, wording(n, last_round)) }
  }

  if builder.build().image(7) != afresh.build().image(7) { panic("the changes left a trace") }
}

fn main() {
  var builder = Builder(prompt_count)
  for n in 0..slot_count { builder.add(n % 12, n / 12, wording(n, 0)) }

  expect_quick("replacing every prompt {last_round} times", () => {
    for round in 1..=last_round {
      for n in 0..slot_count { builder.replace(n % 12, n / 12, wording(n, round)) }
    }
  })

  expect_just_every(1, builder)
  expect_quick("withdrawing all but a few", () => {
    for n in 0..slot_count {
      if n % 100_000 != 0 { builder.withdraw(n % 12, n / 12) }
    }
  })

  // There's little text left, and still half a million slots.
  expect_quick("replacing one prompt a million times", () => {
    for round in reverse last_round..last_round + 1_000_000 {
      builder.replace(0, 0, wording(0, round))
    }
  })

  expect_just_every(100_000, builder)
}
