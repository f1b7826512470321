# Color Converted Twice

`colorcheck` finds color mistakes in a visual effects shot before they reach a screening. You give
it the shot's graph of operations, and a table of what each operation expects and produces. It
reports the repeated conversions, mismatched layers and lost highlights that reach a delivered
output, and shows where each one began. It reads only those two text files, and never looks at an
image.

## Check a shot
Build the program with `stet release -o out/colorcheck`. Then run it on a graph and a table, such as
the table of common operations that comes with it. This shot converts a filmed plate from log to
linear twice:

    $ cat examples/twice.graph
    plate   = Read encoding=logc alpha=opaque
    decoded = Colorspace in=plate from=logc to=linear
    soften  = Blur in=decoded
    again   = Colorspace in=soften from=logc to=linear
    final   = Write in=again encoding=linear
    $ out/colorcheck examples/twice.graph examples/common.table
    examples/twice.graph:4: color converted twice at again (Colorspace)
      in.rgb is linear since decoded (line 2), but should be logc
      reaches final (line 5)

    Checked 1 delivered output: 1 problem.

The report says that the red, green and blue that go into `again` have been linear since `decoded`,
and that the mistake ends up in the output `final`. Disabling the second conversion mends the shot:

    $ sed '4s/$/ disabled/' examples/twice.graph > out/mended.graph
    $ out/colorcheck out/mended.graph examples/common.table
    Checked 1 delivered output: 0 problems.

For a larger shot, try [examples/broken.graph](examples/broken.graph), which has four mistakes.
[examples/fixed.graph](examples/fixed.graph) is the same shot, mended.

The exit code is 0 if there are no problems, 1 if there are some, 2 if a file can't be read or
understood, and 3 if the report can't be written. A closed pipe, as with `| head`, ends it with 141.

## What it looks for
An image has the color channels `r`, `g` and `b`, and the *alpha* channel `a`, which says how solid
each pixel is. The checker follows three things about each channel, which make up its *state*.

- **Encoding** is how the numbers stand for light. A camera may record `logc`, a monitor may want
  `srgb`, and blurring or layering is only right in `linear`. If the graph gives no encoding, or one
  that the table doesn't list, it's *unknown*, and is reported where it began.
- **Premultiplication** is whether color has already been multiplied by alpha. A white pixel that's
  half transparent has the color 1 when it's *straight*, and 0.5 when it's *premultiplied*. Layering
  needs premultiplied color, and grading needs straight. Mixing them up, or multiplying twice,
  leaves bright or dark edges. An *opaque* image has an alpha of 1 everywhere, so it's right either
  way.
- **Highlights** are the values that are brighter than white. They're *intact* until something, such
  as a clamp, *clips* them, and no later conversion brings them back.

There's a *mismatch* where an input isn't in the state that its operation expects, or where the
*layers* that an operation combines differ in encoding or premultiplication. A mismatch is a
*problem*, and fails the shot, only if a delivered output depends on it. The same goes for an
unknown encoding, but one that reaches no output is still listed, as a *note*.

## Write a graph
Each line of a graph is a node or an accept line, and they may come in any order. A node has a name
and an operation, and then gives the inputs and the settings that the table declares for that
operation. In `soften = Blur in=decoded`, the input `in` is the image of the node `decoded`. Adding
`disabled` makes a node pass its *main input*, which is its operation's first, through unchanged.

[examples/common.table](examples/common.table) lists the common operations, with their inputs and
settings. A shot starts at its `Read` nodes, and each `Write` is a delivered output.

In either file, `#` starts a comment. It has to begin a line or follow a space, so a value such as
`plate.####.exr` is refused.

## Accept a deliberate mismatch
An accept line signs off one state that began at one node, and says why. The mismatch is still
listed, but it no longer fails the shot. A line that matches no problem is *stale*, and gets a note.

    $ cat examples/accepted.graph
    plate   = Read encoding=logc alpha=opaque
    look    = Grade in=plate
    decoded = Colorspace in=look from=logc to=linear
    final   = Write in=decoded encoding=linear
    accept encoding=logc since=plate at=look because the look was built in log
    accept highlights=clipped since=plate because the first scan was clipped
    $ out/colorcheck examples/accepted.graph examples/common.table
    examples/accepted.graph:2: accepted: wrong encoding at look (Grade)
      in.rgb is logc since plate (line 1), but should be linear
      reaches final (line 4)
      because the look was built in log (line 5)

    examples/accepted.graph:6: note: accept line matches no problem

    Checked 1 delivered output: 0 problems, 1 accepted, 1 note.

Accepted problems and notes don't fail the shot. Accepting changes no state, so the color is still
log, or still clipped, at the next node. An accept line is made of these terms:

| Term | Meaning |
|-|-|
| `encoding=NAME`, `alpha=straight`, `alpha=premultiplied` or `highlights=clipped` | The state. Give exactly one. An encoding has to be one of the table's. |
| `since=NODE` | Where the report says that the state began, or that the clip was made. Give exactly one. |
| `at=NODE` | Each node where it may be reported. Only a clip may have none, which means anywhere. |
| `for=OUTPUT` | Each output that it may reach. None means all. |
| `because REASON` | This comes last, and the others come in any order. |

Any other form is refused, and so is a name that's no node, or a `for` whose operation doesn't
deliver. Disabled nodes may be named.

## What's proved and what's tested
The checker first reads your two files, and works out what each node expects of each channel and
does to it. **That part is only tested, apart from the rules below on masks, disabled nodes and
which nodes are outputs. A mistake there could still call a bad shot clean.** Given what the checker
has worked out, the compiler proves the following for every shot.

- **No mismatch is missed, and none is made up.** Every mismatch that a delivered output depends on
  is found, with exactly those outputs, and no other is. Each is in just one of the problems that
  are listed. With no accept lines, a shot fails just if an output depends on a mismatch or an
  unknown encoding.
- **States are passed on by the rules.** A channel has what its node produces, or else what its
  layers bring. The only exceptions are that opaque color turns straight when it's given new alpha,
  and otherwise stays opaque through an operation that keeps it so.
- **A mask only steers.** Its own state never passes to the result. Under a mask, no opaque layer
  but the main input's is trusted to hide a transparent one.
- **The right node is named.** The node where an encoding or a premultiplication is said to begin
  did set it, and the channel has had it ever since.
- **Lost highlights stay lost.** No conversion restores them, and the checker finds every clip that
  went into a channel, and no other. A conversion for display always counts as a clip, and `display`
  lines change no channel's encoding or premultiplication.
- **An unknown encoding never passes.** It's found only where it comes in, or where it's expected of
  a channel that doesn't have it. If an output depends on it, the shot fails, whatever is accepted.
- **A disabled node passes on its main input unchanged,** and delivers nothing. Every enabled node
  whose operation delivers is checked as an output.
- **An accept line excuses only what it names.** If a wrong state, a clip that loses needed
  highlights or a [stray layer](#which-problems-are-accepted) reaches an output, the shot passes
  only if a line names it, and allows that node and those outputs. An accepted problem is still
  listed, in the same words.
- **The exit code can be trusted.** If a file is refused, it's 2 and there's no report. Otherwise
  the whole report is printed, and it's 1 just if that counts a problem, or it's 3 if the printing
  failed.

The proofs say nothing about a run that crashes, runs out of memory or is stopped by a signal. A few
of the checker's own assumptions, such as that it visits a node after its inputs, are checked on
every run, so a bug there would stop it rather than give a wrong report.

The rest is only tested:

- **Which files are refused** is tested with examples, with damaged files, and with a typo in every
  word of a clean shot and of the common table. Refusals of lines that could never check anything
  are compared with a model, which is a second, simpler version of the rules.
- **What the table's lines mean** is tested by comparing whole reports with the model's, byte for
  byte, on generated shots and operations. That covers which channels go into which, which are
  delivered, what a fade expects and which nodes end opacity. Generated shots are also rendered, to
  see that nothing transparent passes as opaque, and that white comes out white or is reported.
- **Most of the report's wording** is tested in the same way. That covers how mismatches are
  grouped, the lists of clips and outputs, and which accept lines are given as reasons or noted as
  stale. Another test checks that `display` lines change only what's said of highlights.
- **Two things about accept lines** are tested in that way too. One is that a problem is marked as
  accepted whenever its lines do cover it. The other is a gap in the proof: if a node expects
  different states of its layers, the shot has to fail while those that aren't covered disagree.
- **Large shots** are tested with about 100,000 nodes, with and without 50,000 accept lines. Each
  takes less than a second. The examples on this page are run as a test too.

## Known limits
These can let a doubtful shot pass:

- **Accepting one plate can excuse another.** After two log plates are dissolved, accepting the
  first accepts the whole mix, and the report never names the second.
- **`from=any` hides a double conversion,** and leaves no trace in the report, unlike an accept
  line.
- **The common `Dissolve` expects nothing,** so two straight images pass, though color from their
  transparent pixels bleeds in.
- **An output's own work isn't checked.** If it converts for display or attaches a matte itself, it
  passes where the same job in two nodes would fail.
- **The table is taken at its word.** A conversion through a mask counts as complete. A stack with
  an opaque layer counts as opaque even if it leaves out `a`, or takes `a` from a transparent layer.
- **Commenting out only an `operation` line** gives its rules to the operation above.

These can fail a shot that's fine, or point at the wrong place:

- **A clip counts even if nothing visible was lost,** as when it's hidden under an opaque layer.
  With `display srgb`, any trip through `srgb` and back is clipped, and so is an sRGB card that goes
  to linear and back.
- **An opaque plate's alpha counts as premultiplied** once it's copied into color, so grading it is
  reported.
- **One unknown name can be reported twice,** if it's mixed behind a known layer and then expected.
- **`produces rgb encoding=any` and `expects in.rgb encoding=unknown` aren't refused.** The node
  that uses them is reported for an unknown encoding, and the table's line isn't named.

There are two smaller ones:

- **A reason ends at ` #` without warning,** so `because see note #12` prints `see note`.
- **Each output, and each place where highlights are lost, costs another pass over the graph.** A
  shot of 100,000 nodes with thousands of them can take minutes.

## Describe your own operations
Start from [examples/common.table](examples/common.table), and add your own operations.

    encodings linear srgb logc

    operation Colorspace
      inputs in
      settings from to channels=rgb
      expects in.$channels encoding=$from alpha=straight
      produces $channels encoding=$to

An image has the channels `r`, `g`, `b` and `a`. Unless a line says otherwise, each comes from the
same channel of the main input, and keeps its state. Declare a name before you use it.

| Line | Meaning |
|-|-|
| `encodings linear srgb` | The known encodings. Any other name in a graph is an unknown encoding. |
| `display srgb` | These encodings, from earlier `encodings` lines, [stop at white](#display-encodings). |
| `operation Over` | The lines that follow describe this operation. |
| `inputs B A mask?` | The first is the main input, and `?` marks an optional one. A source has none. |
| `settings to channels=rgb` | What a node gives, with any defaults. `$to` can stand for any channels or value below. |
| `expects in.rgb PROPERTY=VALUE...` | What these channels of an input have to be. It's checked only on those that the operation passes on, mixes, stacks or uses. |
| `produces rgb PROPERTY=VALUE...` | What these channels of the result become. |
| `mixes rgb from B A` | The result combines these layers, which have to agree in encoding and alpha. `A` means the same channel of A, and `A.rg` means just those. With one layer, it's a copy. |
| `stacks rgb from B A` | The same, but the result is opaque if any layer is, and not only if all are. If it's masked, only an opaque main input has that effect. |
| `creates a` | These channels are new, and keep nothing of the input's state. |
| `fades a` | The operation may lower these channels. If `a` is one, the main input's other channels are expected to be straight. |
| `keeps opaque` | Color that would have come out opaque, but for the `produces` lines, stays opaque, unless the node gives it new alpha. Without this line, producing another alpha state ends opacity. |
| `uses mask.a for rgb` | The input steers these channels. Its mismatches reach them, but its state doesn't. |
| `delivers rgba` | These channels are a delivered output. |

| Property | `expects` takes | `produces` takes |
|-|-|-|
| `encoding` | an encoding, or `any` | an encoding, or `unknown` |
| `alpha` | `straight`, `premultiplied`, `opaque` or `any`. Opaque color meets them all. | `straight`, `premultiplied` or `opaque` |
| `highlights` | `intact` or `any` | `clipped`, or `intact`, which doesn't clip and restores nothing |

### Masks, fades and opaque color
A stacked channel is *masked* if it, or `a`, `uses` a connected input that isn't among that
channel's layers. That affects only opacity: the mask's own mismatches reach just what it steers.

A node gives a color channel *new alpha* if it fades `a`, if it creates `a`, or if any layer of its
`a` is something other than channel `a` of an input among that color's own layers. Inputs that it
only `uses` don't count. Color that would have come out opaque is then straight, since that node,
unless the operation `produces` an alpha state for it. Color that wasn't opaque is unaffected.

**A change to `a` that the table doesn't show is missed.** So if your operation can lower `a`, say
so with `fades`, as `Grade` does. That line and `keeps opaque` may stand anywhere among an
operation's rules.

**Write `fades rgba` for an operation that lowers color and alpha together.** Lowering only `a`
leaves premultiplied color too bright. So a node that fades `a` expects `alpha=straight` of each
color channel of its main input that it doesn't also fade. An `alpha` that its operation `expects`
of that channel wins, even `any`. Otherwise it's like any expectation: opaque color meets it, it
counts only if it reaches an output, and it can be accepted. No table is refused over it.

**A stack that leaves out `a` is taken at its word.** With `stacks rgb from B A` and no line for
`a`, an opaque A makes the color opaque, though `a` is B's and may be less than 1. A second
`Premult` after it then passes. To avoid that, stack `a` too, as `Over` does.

### Lines that could never check anything
A table is refused, whether or not the graph uses the operation, if:
- an `expects` line names no channel that the operation can pass on, mix, stack or use from that
  input.
- an input other than the main one can never be read, because no `mixes`, `stacks` or `uses` line
  names it, or because later `mixes`, `stacks` or `creates` lines override, on every channel, all
  those that do.

An operation that delivers reads only what goes into, or steers, a channel that it may deliver. So
with `delivers rgb`, an `expects` line or an input that bears only on `a` is refused too.

The table gets the benefit of the doubt. Channels given by a `$setting` may be any, whatever the
default, so `delivers $setting` may deliver any. A line overrides nothing if the channels that it
makes are a `$setting`, or if its inputs are all optional.

### Display encodings
If your pipeline's conversions to sRGB or Rec. 709 throw away all that's brighter than white, say so
once, with a `display` line in the table. Not every pipeline's do, so the common table has none.

    $ cat examples/preview.graph
    render  = Read encoding=linear alpha=opaque
    view    = Colorspace in=render from=linear to=srgb
    preview = Write in=view encoding=srgb
    $ { cat examples/common.table; echo 'display srgb rec709'; } > out/display.table
    $ out/colorcheck examples/preview.graph out/display.table
    examples/preview.graph:3: highlights lost at preview (Write)
      in.rgb was clipped at view (line 2), but should be intact
      reaches preview (line 3)

    Checked 1 delivered output: 1 problem.

A node *converts a channel for display* if it produces a display encoding for it, and the channel's
first layer has an encoding that isn't one, known or not. What the node expects doesn't matter. The
channel is then clipped at that node.

As with any other clip, `highlights=any` allows it, and `accept highlights=clipped since=view` with
a reason signs it off. **It stays clipped if it's converted back,** since the highlights are gone.

Converting to any other encoding makes no new clip, and nor does going from one display encoding to
another. A channel that's new, as from a `Read`, still needs `highlights=clipped`.

A `display` line names one or more encodings from earlier `encodings` lines, or else the table is
refused. It may stand wherever an `encodings` line may, and holds for the whole table. There may be
several, and a name may be repeated.

## Which problems are accepted
A line *matches* a problem that's at one of its `at` nodes, reaches no output outside its `for`
list, and whose paragraph in the report gives its state and its `since` node. It *covers* that state
from that node, in that problem. A problem is *accepted* if every clip that it names is covered, so
is every state that "should be" something else and every stray layer, and the layers that aren't
covered agree. Several lines may share the work. A problem that's only partly covered is reported as
usual, and an unknown encoding is never accepted.

Combined layers take the first one's encoding and its beginning. So after two log plates are
dissolved, a line that accepts log since the first plate accepts the whole mix. Clips are named one
by one, and each needs its own line.

Where layers differ, one is *stray* if it has neither the first layer's state, nor the very state
that the node expects of it. `any` isn't a state. Layers of unknown encoding are left out when
comparing encodings, and opaque ones when comparing alpha, also in finding the first. So if an sRGB
logo is B and a linear plate is A, the plate needs a line of its own at a `Dissolve`, but not at an
`Over`, which expects linear.

[NOTES.md](NOTES.md) has the finer rules that this page leaves out, and [AGENTS.md](AGENTS.md) shows
a programmer around the code.
