#!/bin/sh
# Checks that missing translations don't keep a table out of a constant.
set -eu
. test/helpers/constants.sh

# Three of the twelve languages are translated.
expect_constant_fits <<END
fn pack() -> Table {
  var builder = Builder(166_667)
  for n in 0..500_000 { builder.add(n % 3, n / 3, "{n} is sold out") }
  builder.build()
}

fn check(prompts: Table) {
  constants.expect_prompt(prompts, 1, 166_666, "499999 is sold out")
  constants.expect_prompt(prompts, 2, 166_666, none)
  constants.expect_prompt(prompts, 3, 0, none)
  constants.expect_report(prompts, "500,000 added, 1,500,004 missing",
    "8,888,890 of text, 7,200,000 in the block, 1,688,890 saved, 7,000,014 in the index")
}
END

# The same, with longer prompts.
expect_constant_fits <<END
fn pack() -> Table {
  var builder = Builder(166_667)
  for n in 0..500_000 { builder.add(n % 3, n / 3, "{n} is sold out, so try a new item.") }
  builder.build()
}

fn check(prompts: Table) {
  constants.expect_report(prompts, "500,000 added, 1,500,004 missing",
    "18,888,890 of text, 15,200,000 in the block, 3,688,890 saved, 7,500,015 in the index")
}
END

# Only one language is translated.
expect_constant_fits <<END
fn pack() -> Table {
  var builder = Builder(500_000)
  for n in 0..500_000 { builder.add(0, n, "{n} is sold out") }
  builder.build()
}

fn check(prompts: Table) {
  constants.expect_report(prompts, "500,000 added, 5,500,000 missing",
    "8,888,890 of text, 7,200,000 in the block, 1,688,890 saved, 21,000,000 in the index")
}
END

# There's only one prompt.
expect_constant_fits <<END
fn pack() -> Table {
  var builder = Builder(330_000)
  builder.add(0, 0, "tea")
  builder.build()
}

fn check(prompts: Table) {
  constants.expect_report(prompts, "1 added, 3,959,999 missing",
    "3 of text, 3 in the block, 0 saved, 1,485,000 in the index")
}
END
