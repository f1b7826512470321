# Color Converted Twice

`colorcheck` traces color encoding, premultiplication and clipping through a visual effects shot's
graph, one channel at a time. It reports the repeated conversions, mismatched layers and lost
highlights that reach a delivered output, and shows where each conflicting state began.

Build it with `stet release -o out/colorcheck`, and give it a graph and a table of operations:

    $ out/colorcheck examples/broken.graph examples/common.table
    examples/broken.graph:5: unknown encoding at smoke (Read)
      rgb has no stated encoding
      reaches final (line 15), preview (line 17)

    examples/broken.graph:9: color converted twice at again (Colorspace)
      in.rgb is linear since decoded (line 7), but should be logc
      reaches final (line 15), preview (line 17)

    examples/broken.graph:13: layers differ in encoding at branded (Over)
      B.rgb is linear since decoded (line 7)
      A.rgb is srgb since logo (line 4), but should be linear
      reaches final (line 15)

    examples/broken.graph:15: highlights lost at final (Write)
      in.rgb was clipped at limit (line 8), but should be intact
      reaches final (line 15)

    Checked 2 delivered outputs: 4 problems.

examples/fixed.graph is the same shot, mended. The exit code is 0 if there are no problems, 1 if
there are some, 2 if a file can't be read or understood, and 3 if the report can't be written. A
closed pipe, as with `| head`, ends it with 141.

## The graph
Each line is a node or an accept line, and they may come in any order. In either file, `#` starts a
comment. It has to begin a line or follow a space, so a value such as `plate.####.exr` is refused.

    plate = Read encoding=logc alpha=opaque
    lin   = Colorspace in=plate from=logc to=linear
    limit = Clamp in=lin disabled
    final = Write in=limit encoding=linear

After its name and its operation, a node gives the inputs and the settings that the table declares
for that operation. `disabled` makes it pass its main input through unchanged.

## Accepting a deliberate mismatch
An accept line signs off one state that began at one node, and says why.

    accept encoding=acescct since=tolog at=look because the look was built in log
    accept highlights=clipped since=logo for=preview because it's a temp logo

| Term | Meaning |
|-|-|
| `encoding=NAME`, `alpha=straight`, `alpha=premultiplied` or `highlights=clipped` | The state. Give exactly one. An encoding has to be one of the table's. |
| `since=NODE` | Where the report says that the state began, or that the clip was made. Give exactly one. |
| `at=NODE` | Each node where it may be reported. Only a clip may have none, which means anywhere. |
| `for=OUTPUT` | Each output that it may reach. None means all. |
| `because REASON` | This comes last, and the others come in any order. |

Any other form is refused, and so is a name that's no node, or a `for` whose operation doesn't
deliver. Disabled nodes may be named.

A line *matches* a problem that's at one of its `at` nodes, reaches no output outside its `for`
list, and has a remark that gives its state and its `since` node. It *covers* that state from that
node, in that problem. A problem is *accepted* if every clip that it names is covered, so is every
state that "should be" something else and every stray layer (see below), and the layers that aren't
covered agree. Several lines may share the work. A problem that's only partly covered is reported as
usual, and an unknown encoding is never accepted.

    shot.graph:3: accepted: wrong encoding at look (Grade)
      in.rgb is acescct since tolog (line 2), but should be linear
      reaches final (line 5)
      because the look was built in log (line 6)

    shot.graph:7: note: accept line matches no problem

    Checked 1 delivered output: 0 problems, 1 accepted, 1 note.

Accepted problems and notes don't fail the shot. Accepting changes no state, so the color is still
log, or still clipped, at the next node.

Combined layers take the first one's encoding and its beginning. So after two log plates are
dissolved, a line that accepts log since the first plate accepts the whole mix. Clips are named one
by one, and each needs its own line.

Where layers differ, one is *stray* if it has neither the first layer's state, nor the very state
that the node expects of it. `any` isn't a state. Layers of unknown encoding are left out when
comparing encodings, and opaque ones when comparing alpha, also in finding the first. So if an sRGB
logo is B and a linear plate is A, the plate needs a line of its own at a `Dissolve`, but not at an
`Over`, which expects linear.

## The table
Start from [examples/common.table](examples/common.table), and add your own operations.

    encodings linear srgb logc

    operation Colorspace
      inputs in
      settings from to channels=rgb
      expects in.$channels encoding=$from alpha=straight
      produces $channels encoding=$to

An image has the channels `r`, `g`, `b` and `a`. Unless a line says otherwise, each comes from the
same channel of the main input, and keeps its state. Declare a name before you use it.

| Line | Meaning |
|-|-|
| `encodings linear srgb` | The known encodings. Any other name in a graph is an unknown encoding. |
| `display srgb` | These encodings, from earlier `encodings` lines, [stop at white](#display-encodings). |
| `operation Over` | The lines that follow describe this operation. |
| `inputs B A mask?` | The first is the main input, and `?` marks an optional one. A source has none. |
| `settings to channels=rgb` | What a node gives, with any defaults. `$to` can stand for any channels or value below. |
| `expects in.rgb PROPERTY=VALUE...` | What these channels of an input have to be. It's checked only on those that the operation passes on, mixes, stacks or uses. |
| `produces rgb PROPERTY=VALUE...` | What these channels of the result become. |
| `mixes rgb from B A` | The result combines these layers, which have to agree in encoding and alpha. `A` means the same channel of A, and `A.rg` means just those. With one layer, it's a copy. |
| `stacks rgb from B A` | The same, but the result is opaque if any layer is, and not only if all are. If it's masked, only an opaque main input has that effect. |
| `creates a` | These channels are new, and keep nothing of the input's state. |
| `fades a` | The operation may lower these channels. If `a` is one, the main input's other channels are expected to be straight. |
| `keeps opaque` | Color that would have come out opaque, but for the `produces` lines, stays opaque, unless the node gives it new alpha. Without this line, producing another alpha state ends opacity. |
| `uses mask.a for rgb` | The input steers these channels. Its mismatches reach them, but its state doesn't. |
| `delivers rgba` | These channels are a delivered output. |

| Property | `expects` takes | `produces` takes |
|-|-|-|
| `encoding` | an encoding, or `any` | an encoding, or `unknown` |
| `alpha` | `straight`, `premultiplied`, `opaque` or `any`. Opaque color meets them all. | `straight`, `premultiplied` or `opaque` |
| `highlights` | `intact` or `any` | `clipped`, or `intact`, which doesn't clip and restores nothing |

A table is refused, whether or not the graph uses the operation, if:
- an `expects` line names no channel that the operation can pass on, mix, stack or use from that
  input.
- an input other than the main one can never be read, because no `mixes`, `stacks` or `uses` line
  names it, or because later `mixes`, `stacks` or `creates` lines override, on every channel, all
  those that do.

An operation that delivers reads only what goes into, or steers, a channel that it may deliver. So
with `delivers rgb`, an `expects` line or an input that bears only on `a` is refused too.

The table gets the benefit of the doubt. Channels given by a `$setting` may be any, whatever the
default, so `delivers $setting` may deliver any. A line overrides nothing if the channels that it
makes are a `$setting`, or if its inputs are all optional.

A stacked channel is *masked* if it, or `a`, `uses` a connected input that isn't among that
channel's layers. That affects only opacity: the mask's own mismatches reach just what it steers.

A node gives a color channel *new alpha* if it fades `a`, if it creates `a`, or if any layer of its
`a` is something other than channel `a` of an input among that color's own layers. Inputs that it
only `uses` don't count. Color that would have come out opaque is then straight, since that node,
unless the operation `produces` an alpha state for it. Color that wasn't opaque is unaffected.

**A change to `a` that the table doesn't show is missed.** So if your operation can lower `a`, say
so with `fades`, as `Grade` does. That line and `keeps opaque` may stand anywhere among an
operation's rules.

**Write `fades rgba` for an operation that lowers color and alpha together.** Lowering only `a`
leaves premultiplied color too bright. So a node that fades `a` expects `alpha=straight` of each
color channel of its main input that it doesn't also fade. An `alpha` that its operation `expects`
of that channel wins, even `any`. Otherwise it's like any expectation: opaque color meets it, it
counts only if it reaches an output, and it can be accepted. No table is refused over it.

**A stack that leaves out `a` is taken at its word.** With `stacks rgb from B A` and no line for
`a`, an opaque A makes the color opaque, though `a` is B's and may be less than 1. A second `Premult`
after it then passes. To avoid that, stack `a` too, as `Over` does.

### Display encodings
If your pipeline's conversions to sRGB or Rec. 709 throw away all that's brighter than white, say so
once, in the table. Not every pipeline's do, so the common table has no such line.

    encodings linear srgb rec709 logc
    display srgb rec709

A `display` line names one or more encodings from earlier `encodings` lines, or else the table is
refused. It may stand wherever an `encodings` line may, and holds for the whole table. There may be
several, and a name may be repeated.

A node *converts a channel for display* if it produces a display encoding for it, and the channel's
first layer has an encoding that isn't one, known or not. What the node expects doesn't matter. The
channel is then clipped at that node:

    shot.graph:5: highlights lost at preview (Write)
      in.rgb was clipped at view (line 4), but should be intact
      reaches preview (line 5)

As with any other clip, `highlights=any` allows it, and `accept highlights=clipped since=view` with
a reason signs it off. **It stays clipped if it's converted back,** since the highlights are gone.

Converting to any other encoding makes no new clip, and nor does going from one display encoding to
another. A channel that's new, as from a `Read`, still needs `highlights=clipped`.

[NOTES.md](NOTES.md) has the finer rules.

## What's proved and what's tested
The checker reads the two files, and turns each node into one *step* for each channel. A step has
*layers*, which go into its result, and *guides* such as a mask, which only steer it.

The proofs are about those steps. **Reading the files and turning them into the right steps is only
tested, but for one rule on masks, and so is most of the report's wording.** A mistake there could
still call a bad shot clean.

**Proved of each channel's state:**
- A channel has the encoding that its step produces, or else its first layer's. A new channel with
  none stated is unknown.
- It has the alpha state that its step produces, or else its layers'. They give opaque color if all
  are opaque, or if an opaque one covers the rest. Otherwise the first that isn't opaque decides. A
  new channel with none stated is straight.
- There are two exceptions, both for opaque color. New alpha makes it straight, unless the step
  produces an alpha state. Without new alpha, `keeps opaque` keeps it opaque, whatever is produced.
- Only the main input can cover the rest if the step, or its node's step for `a`, has a guide from
  an input that isn't among the step's layers.
- A guide's own state never passes to the result.
- The node that's named as the beginning of an encoding or an alpha state did set it, and the
  channel has had it ever since. Where layers are combined, only the one that gave the state is
  followed back.
- A channel is clipped just when its step clips it or converts it for display, or one of its layers
  was clipped. So no conversion restores highlights. The search for a channel's clips finds all that
  went into it, and no others.
- A channel that's intact in a display encoding has only ever been in display encodings, going back
  through its first layers.
- `display` lines change no channel's encoding or alpha state, or where those began.

**Proved of what's reported:**
- A step has a mismatch just when an input isn't what it expects, or its layers differ in encoding
  or alpha state. Unknown encodings and opaque color aren't compared. Whether the mismatch counts as
  layers that differ, a repeated conversion or neither is proved too.
- Every mismatch that a delivered output depends on is found, with exactly those outputs, and no
  other mismatch is.
- An unknown encoding is found where it's new to a channel, or is expected of a channel that doesn't
  have it, and nowhere else. If a delivered output depends on it, the shot fails, whatever its
  accept lines.
- Each thing that's found is in just one problem or note, under its own node. Only a disabled source
  that reaches no output may be left out. Each problem or note is written once, in the order of the
  graph's lines.

**Proved of accept lines:**
- If an input isn't what its node expects, and that reaches an output, the shot passes only if an
  accept line names that state and its beginning, and allows that node and those outputs. Where
  intact highlights are expected, that goes for each clip. Other clips need no line.
- Where layers differ, and that reaches an output, the same goes for each stray layer.
- A problem is listed whether or not it's accepted. Its title, remarks and outputs are written by
  the same code either way.
- The search through the accept lines follows [the rules above](#accepting-a-deliberate-mismatch)
  exactly: which lines match a problem, whether they accept it, and which have matched nothing.
- There's one gap. Uncovered layers may disagree though none of them is stray, if the node expects
  one to differ from the first. The search judges those rightly, but that the shot then fails is
  proved only for a graph with no accept lines. With any, it's only tested.

**Proved of the command:**
- There's a report only if both files were read and neither was refused, and the shot has an output.
  Otherwise the exit code is 2, and nothing goes to standard output.
- If there's a report, it's printed whole, or else the exit code is 3. Once it's printed, the code
  is 1 if it counts a problem, and 0 if it doesn't.
- A shot has no problem if no delivered output depends on a mismatch or an unknown encoding. With no
  accept lines, it has one otherwise.
- Every enabled node whose operation delivers is checked as an output, and no other node is.
- A disabled node that has a main input passes on that very image, and adds no step or output.

The proofs say nothing about a run that panics, runs out of memory or is ended by a signal.

**Only tested:**
- Reading the files, and which ones are refused. There are examples of the refusals, damaged files,
  and a typo in every word of a clean graph and of the common table. Refusals of what an operation
  never reads are compared with a model's, for generated operations and for every three of ten
  sample lines. What's refused is also tried on that operation's nodes, to see that none reads it.
  For every two sample lines, with several choices of what's delivered, a table has to be allowed if
  each input and `expects` line can fail a shot. With no `$setting`, it has to be refused otherwise.
- Turning the table's rules into steps, giving each node its inputs' images, and which channels an
  output delivers.
- Which steps have new alpha or keep opaque color, and that a stack's layers do cover it where no
  mask holds them back. Shots of the common operations are rendered, to see that no transparent
  image passes as opaque. Disabling a `Premult` or an `Unpremult` on opaque color has to change
  nothing that's reported of alpha. No alpha state may be blamed on a node that leaves alpha alone,
  even after a disabled source.
- What a fade expects. The same shots are rendered from white sources, and each image has to come
  out white unless a problem with alpha reaches it.
- Which of a node's mismatches share a problem, the order of those problems, and their wording: the
  title, which remarks and channels are listed, the lists of clips and outputs, and the last line.
- That `display` lines change nothing in the report's paragraphs on encodings and alpha.
- That the report marks a problem as accepted just when the search through the accept lines says so,
  and gives the reasons and the stale lines that it found.

For the last six, whole reports are compared with an independent model's, byte for byte. The
graphs are generated, with their lines in any order, from every operation of the common table and
from generated operations. Every pair of 18 sample table lines is tried too, and every pair from a
list of those that bear on opacity. Accept lines are drawn from what the model reports, and then
changed or left out. Display encodings are drawn too, and tried on every pair of conversions.

A script checks a graph of 100,000 nodes, which takes about half a second, and another checks that
50,000 accept lines don't make one that large much slower. A third has 50,000 conversions for
display. Each output, and each node where highlights are lost, costs another pass over the graph, so
one that large with thousands of them can take minutes.

**Checked as it runs:** that a node comes after its inputs, that a step reads only earlier steps,
and that each channel that lost highlights has had its clips looked up. A bug there would end the
run with a panic, and not with a wrong report.
