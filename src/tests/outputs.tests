// What a shot delivers, and which mismatches reach that.
import server/scenarios { run_command, write_file }
import /src/main { refused, with_tool }
import ./support/helpers { reported }

test "a mismatch in a channel that's replaced or left out reaches nothing" {
  expect reported([
    "plate = Read encoding=linear alpha=opaque",
    "bad = Colorspace in=plate from=srgb to=linear channels=b",
    "fixed = Shuffle in=bad b=g",
    "out = Write in=fixed encoding=linear",
    "red = Write in=bad encoding=linear channels=r",
  ]) == []
}

test "a shot that delivers nothing isn't called clean" with scenarios {
  graph = each("", "plate = Read alpha=opaque\nout = Write in=plate disabled")
  with_tool(() => {
    write_file("idle", graph)
    expect run_command("idle table")
      == refused("idle: no enabled node delivers an output, so there's nothing to check")
  })
}
