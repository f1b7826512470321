// What a shot delivers, and which mismatches reach that.
import server/scenarios { CommandResult }
import /src/main { expect_checked, refused }
import ./support/helpers { reported }

test "a mismatch in a channel that's replaced or left out reaches nothing" {
  expect reported([
    "plate = Read encoding=linear alpha=opaque",
    "bad = Colorspace in=plate from=srgb to=linear channels=b",
    "fixed = Shuffle in=bad b=g",
    "out = Write in=fixed encoding=linear",
    "red = Write in=bad encoding=linear channels=r",
  ]) == []
}

test "a mask's mismatch reaches only the outputs that get the channel it steers" with scenarios {
  graph = """
    plate = Read encoding=linear alpha=opaque
    key = Keyer in=plate
    hard = Clamp in=key channels=a
    bent = Colorspace in=hard from=linear to=srgb channels=a
    lift = Grade in=plate mask=bent channels=b
    final = Write in=lift encoding=linear
    swap = Shuffle in=lift b=g
    other = Write in=swap encoding=linear
    """

  expected = """
    shot.graph:5: wrong encoding at lift (Grade)
      mask.a is srgb since bent (line 4), but should be linear
      reaches final (line 6)

    Checked 2 delivered outputs: 1 problem.

    """

  expect_checked(graph, CommandResult { exit_code: 1, stdout: expected })
}

test "an output's own mismatch doesn't reach the nodes that follow it" with scenarios {
  graph = """
    plate = Read encoding=logc alpha=opaque
    dailies = Write in=plate encoding=srgb
    lin = Colorspace in=dailies from=logc to=linear
    final = Write in=lin encoding=linear
    """

  expected = """
    shot.graph:2: wrong encoding at dailies (Write)
      in.rgb is logc since plate (line 1), but should be srgb
      reaches dailies (line 2)

    Checked 2 delivered outputs: 1 problem.

    """

  expect_checked(graph, CommandResult { exit_code: 1, stdout: expected })
}

test "a shot that delivers nothing isn't called clean" with scenarios {
  graph = each(
    "",
    "plate = Read alpha=opaque\nout = Write in=plate disabled",
    "plate = Read encoding=linear alpha=opaque\nfinal = Write in=plate encoding=linear disabled\n",
  )

  expect_checked(
    graph,
    refused("shot.graph: no enabled node delivers an output, so there's nothing to check"),
  )
}
