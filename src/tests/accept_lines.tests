// Which problems accept lines excuse, and how the report shows that.
import server/scenarios { CommandResult }
import /src/main { expect_checked, refused }
import ./support/drafts { Draft, Space }
import ./support/drawn_shots { Tweak, report_on_drafts, tweaked_signoffs, whole_shot }
import ./support/helpers { common, report_lines }

test "a shot whose mismatches are all accepted exits with 0" with scenarios {
  graph = """
    plate = Read encoding=logc alpha=opaque
    tolog = Colorspace in=plate from=logc to=acescct
    look = Grade in=tolog
    lin = Colorspace in=look from=acescct to=linear
    logo = Read encoding=linear alpha=premultiplied highlights=clipped
    brand = Over B=lin A=logo
    bloom = Glow in=brand
    final = Write in=bloom encoding=linear
    accept encoding=acescct since=tolog at=look because the look was built in log
    accept since=logo highlights=clipped because the client's   logo has no highlights # asked twice
    """

  expected = """
    shot.graph:3: accepted: wrong encoding at look (Grade)
      in.rgb is acescct since tolog (line 2), but should be linear
      reaches final (line 8)
      because the look was built in log (line 9)

    shot.graph:7: accepted: highlights lost at bloom (Glow)
      in.rgb was clipped at logo (line 5), but should be intact
      reaches final (line 8)
      because the client's logo has no highlights (line 10)

    shot.graph:8: accepted: highlights lost at final (Write)
      in.rgb was clipped at logo (line 5), but should be intact
      reaches final (line 8)
      because the client's logo has no highlights (line 10)

    Checked 1 delivered output: 0 problems, 3 accepted.

    """

  expect_checked(graph, CommandResult { stdout: expected })
}

test "accept lines share a problem, and one that's partly covered still fails" with scenarios {
  graph = """
    accept highlights=clipped since=limit at=bloom because the glow is meant to be soft
    plate = Read encoding=linear alpha=opaque
    limit = Clamp in=plate
    logo = Read encoding=linear alpha=premultiplied highlights=clipped
    brand = Over B=limit A=logo
    bloom = Glow in=brand
    final = Write in=bloom encoding=linear
    accept highlights=clipped since=logo at=final at=bloom because it arrives so
    """

  expected = """
    shot.graph:6: accepted: highlights lost at bloom (Glow)
      in.rgb was clipped at limit (line 3), logo (line 4), but should be intact
      reaches final (line 7)
      because the glow is meant to be soft (line 1)
      because it arrives so (line 8)

    shot.graph:7: highlights lost at final (Write)
      in.rgb was clipped at limit (line 3), logo (line 4), but should be intact
      reaches final (line 7)

    Checked 1 delivered output: 1 problem, 1 accepted.

    """

  expect_checked(graph, CommandResult { exit_code: 1, stdout: expected })
}

test "an accepted state is still wrong at the next node" with scenarios {
  graph = """
    plate = Read encoding=logc alpha=opaque
    tolog = Colorspace in=plate from=logc to=acescct
    look = Grade in=tolog
    accept encoding=acescct since=tolog at=look because the look was built in log
    accept encoding=acescct since=look at=final because this names the wrong beginning
    final = Write in=look encoding=linear
    """

  expected = """
    shot.graph:3: accepted: wrong encoding at look (Grade)
      in.rgb is acescct since tolog (line 2), but should be linear
      reaches final (line 6)
      because the look was built in log (line 4)

    shot.graph:5: note: accept line matches no problem

    shot.graph:6: wrong encoding at final (Write)
      in.rgb is acescct since tolog (line 2), but should be linear
      reaches final (line 6)

    Checked 1 delivered output: 1 problem, 1 accepted, 1 note.

    """

  expect_checked(graph, CommandResult { exit_code: 1, stdout: expected })
}

test "an accept line matches only if it allows every output that's reached" with scenarios {
  graph = """
    smoke = Read encoding=linear alpha=straight
    soft = Blur in=smoke
    rough = Blur in=smoke
    pre = Premult in=soft
    final = Write in=pre encoding=linear
    preview = Write in=pre encoding=linear
    temp = Write in=rough encoding=linear alpha=straight
    accept alpha=straight since=smoke at=soft for=preview because it's only for dailies
    accept alpha=straight since=smoke at=soft at=rough for=temp for=preview because edges don't matter yet
    """

  expected = """
    shot.graph:2: wrong premultiplication at soft (Blur)
      in.rgb is straight since smoke (line 1), but should be premultiplied
      reaches final (line 5), preview (line 6)

    shot.graph:3: accepted: wrong premultiplication at rough (Blur)
      in.rgb is straight since smoke (line 1), but should be premultiplied
      reaches temp (line 7)
      because edges don't matter yet (line 9)

    shot.graph:8: note: accept line matches no problem

    Checked 3 delivered outputs: 1 problem, 1 accepted, 1 note.

    """

  expect_checked(graph, CommandResult { exit_code: 1, stdout: expected })
}

test "layers are accepted if the rest agree, and none should be something else" with scenarios {
  graph = """
    plate = Read encoding=linear alpha=opaque
    card = Read encoding=srgb alpha=premultiplied
    mix = Dissolve B=plate A=card
    top = Over B=plate A=card
    one = Write in=mix encoding=linear
    two = Write in=top encoding=linear
    accept encoding=srgb since=card at=mix because the card should look washed out
    accept encoding=linear since=plate at=top because this isn't the layer that's wrong
    """

  expected = """
    shot.graph:3: accepted: layers differ in encoding at mix (Dissolve)
      B.rgb is linear since plate (line 1)
      A.rgb is srgb since card (line 2)
      reaches one (line 5)
      because the card should look washed out (line 7)

    shot.graph:4: layers differ in encoding at top (Over)
      B.rgb is linear since plate (line 1)
      A.rgb is srgb since card (line 2), but should be linear
      reaches two (line 6)

    Checked 2 delivered outputs: 1 problem, 1 accepted.

    """

  expect_checked(graph, CommandResult { exit_code: 1, stdout: expected })
}

test "a stale accept line is a note, in line order" with scenarios {
  graph = """
    accept = Read encoding=linear alpha=opaque
    limit = Clamp in=accept disabled
    accept highlights=clipped since=limit for=final for=old because broadcast safe
    spare = Read alpha=opaque
    final = Write in=limit encoding=linear
    old = Write in=limit disabled
    """

  expected = """
    shot.graph:3: note: accept line matches no problem

    shot.graph:4: note: unknown encoding at spare (Read)
      rgb has no stated encoding
      reaches no delivered output

    Checked 1 delivered output: 0 problems, 2 notes.

    """

  expect_checked(graph, CommandResult { stdout: expected })
}

test "an unknown encoding can't be accepted" with scenarios {
  graph = """
    plate = Read encoding=slog alpha=opaque
    final = Write in=plate encoding=linear
    accept encoding=slog since=plate at=plate because it looks fine
    """

  expect_checked(graph, refused("shot.graph:3: `slog` isn't one of the table's encodings"))
}

test "an encoding can't be accepted everywhere" with scenarios {
  graph = """
    plate = Read encoding=logc alpha=opaque
    accept encoding=logc since=plate because it's log everywhere
    look = Grade in=plate
    final = Write in=look encoding=logc
    """

  expect_checked(
    graph,
    refused("shot.graph:2: an accept line needs `at=NODE`, unless it's for a clip"),
  )
}

test "accepting the first layer doesn't excuse another that differs from it" with scenarios {
  graph = """
    logo = Read encoding=srgb alpha=opaque
    plate = Read encoding=logc alpha=opaque
    lin = Colorspace in=plate from=logc to=linear disabled
    mix = Dissolve B=logo A=lin
    final = Write in=mix encoding=linear
    ship = Read encoding=linear alpha=premultiplied
    smoke = Read encoding=linear alpha=straight
    haze = Dissolve B=ship A=smoke
    element = Write in=haze encoding=linear
    accept encoding=srgb since=logo at=mix at=final because the client likes it
    accept alpha=premultiplied since=ship at=haze because it's a render
    """

  expected = """
    shot.graph:4: layers differ in encoding at mix (Dissolve)
      B.rgb is srgb since logo (line 1)
      A.rgb is logc since plate (line 2)
      reaches final (line 5)

    shot.graph:5: accepted: wrong encoding at final (Write)
      in.rgb is srgb since logo (line 1), but should be linear
      reaches final (line 5)
      because the client likes it (line 10)

    shot.graph:8: layers differ in premultiplication at haze (Dissolve)
      B.rgb is premultiplied since ship (line 6)
      A.rgb is straight since smoke (line 7)
      reaches element (line 9)

    Checked 2 delivered outputs: 2 problems, 1 accepted.

    """

  expect_checked(graph, CommandResult { exit_code: 1, stdout: expected })
}

test "a layer needs no line of its own if it's first, or is what's expected" with scenarios {
  graph = """
    logo = Read encoding=srgb alpha=opaque
    plate = Read encoding=linear alpha=opaque
    intro = Dissolve B=logo A=plate
    outro = Dissolve B=plate A=logo
    title = Over B=logo A=plate
    one = Write in=intro encoding=srgb
    two = Write in=outro encoding=linear
    three = Write in=title encoding=srgb
    accept encoding=srgb since=logo at=intro at=outro at=title because the client likes it
    accept encoding=linear since=plate at=intro because it's a short dissolve
    """

  expected = """
    shot.graph:3: accepted: layers differ in encoding at intro (Dissolve)
      B.rgb is srgb since logo (line 1)
      A.rgb is linear since plate (line 2)
      reaches one (line 6)
      because the client likes it (line 9)
      because it's a short dissolve (line 10)

    shot.graph:4: accepted: layers differ in encoding at outro (Dissolve)
      B.rgb is linear since plate (line 2)
      A.rgb is srgb since logo (line 1)
      reaches two (line 7)
      because the client likes it (line 9)

    shot.graph:5: accepted: layers differ in encoding at title (Over)
      B.rgb is srgb since logo (line 1), but should be linear
      A.rgb is linear since plate (line 2)
      reaches three (line 8)
      because the client likes it (line 9)

    Checked 3 delivered outputs: 0 problems, 3 accepted.

    """

  expect_checked(graph, CommandResult { stdout: expected })
}

test "a layer that's a channel a has the very state expected only if that's premultiplied"
    with scenarios {
  graph = """
    smoke = Read encoding=linear alpha=straight
    ship = Read encoding=linear alpha=premultiplied
    one = Tint B=smoke A=ship want=premultiplied
    two = Tint B=smoke A=ship want=straight
    first = Write in=one encoding=linear alpha=straight
    second = Write in=two encoding=linear alpha=straight
    accept alpha=straight since=smoke at=one at=two because it's only a tint
    """

  tint = """
    operation Tint
      inputs B A
      settings want
      mixes r from B.r A.a
      expects A.a alpha=$want
    """

  expected = """
    shot.graph:3: accepted: layers differ in premultiplication at one (Tint)
      B.r is straight since smoke (line 1)
      A.a is premultiplied since ship (line 2)
      reaches first (line 5)
      because it's only a tint (line 7)

    shot.graph:4: layers differ in premultiplication at two (Tint)
      B.r is straight since smoke (line 1)
      A.a is premultiplied since ship (line 2)
      reaches second (line 6)

    Checked 2 delivered outputs: 1 problem, 1 accepted.

    """

  expect_checked(graph, CommandResult { exit_code: 1, stdout: expected }, common + tint)
}

test "a fade of a premultiplied image's alpha can be accepted" with scenarios {
  graph = """
    ship = Read encoding=linear alpha=premultiplied
    fade = Grade in=ship channels=a
    final = Write in=fade encoding=linear
    accept alpha=premultiplied since=ship at=fade because it should glow
    """

  expected = """
    shot.graph:2: accepted: wrong premultiplication at fade (Grade)
      in.rgb is premultiplied since ship (line 1), but should be straight
      reaches final (line 3)
      because it should glow (line 4)

    Checked 1 delivered output: 0 problems, 1 accepted.

    """

  expect_checked(graph, CommandResult { stdout: expected })
}

// The report's lines, without any that accept lines add, and without the summary.
fn mismatch_lines(text: Str) -> List<Text> {
  report_lines(text)
    .filter(line => not line.starts_with("  because ") and not line.ends_with("matches no problem"))
    .map(line => line.replace(": accepted: ", ": "))
}

test "accept lines hide nothing, and never excuse an unknown encoding" (
  first: Space,
  middle: List<Draft>,
  last: Space,
  tweak: Tweak,
  more_tweaks: List<Tweak>,
) {
  nodes = whole_shot(first, middle, last, 0)
  plain = report_on_drafts(nodes, [])
  signed = report_on_drafts(nodes, tweaked_signoffs(nodes, tweak, more_tweaks))
  expect mismatch_lines(signed.text) == mismatch_lines(plain.text)
  expect signed.problem_count + signed.accepted_count == plain.problem_count
  expect not signed.text.contains("accepted: unknown encoding")
}

test "a clip or a broken expectation fails the shot, though all else is accepted" (
  middle: List<Draft>,
) {
  nodes = whole_shot(:srgb, middle, :linear, 0)
  plain = report_on_drafts(nodes, []).text
  everything = tweaked_signoffs(nodes, :widened, [])
  unknown_count = plain.lines()
    .count(line => line.contains(": unknown encoding at ") and not line.contains("note: "))
  expect report_on_drafts(nodes, everything).problem_count == unknown_count

  for (state, since) in Set.of(everything.map(signoff => (signoff.state, signoff.since))) {
    value = state.cut('=').1 else panic("it's a pair")
    start = if value == "clipped" { " was clipped at " } else { " is {value} since " }
    is_broken = plain.lines().any(line => {
      line.contains(start) and line.contains(" n{since} (line") and line.contains("but should be")
    })

    rest = everything.filter(signoff => (signoff.state, signoff.since) != (state, since))
    if is_broken {
      expect report_on_drafts(nodes, rest).problem_count > unknown_count
    }
  }
}
