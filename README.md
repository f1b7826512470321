# Color Converted Twice

`colorcheck` traces color encoding, premultiplication and clipping through a visual effects shot's
graph, one channel at a time. It reports the repeated conversions, mismatched layers and lost
highlights that reach a delivered output, and shows where each conflicting state began.

Build it with `stet release -o out/colorcheck`, and give it a graph and a table of operations:

    $ out/colorcheck examples/broken.graph examples/common.table
    examples/broken.graph:5: unknown encoding at smoke (Read)
      rgb has no stated encoding
      reaches final (line 15), preview (line 17)

    examples/broken.graph:9: color converted twice at again (Colorspace)
      in.rgb is linear since decoded (line 7), but should be logc
      reaches final (line 15), preview (line 17)

    examples/broken.graph:13: layers differ in encoding at branded (Over)
      B.rgb is linear since decoded (line 7)
      A.rgb is srgb since logo (line 4), but should be linear
      reaches final (line 15)

    examples/broken.graph:15: highlights lost at final (Write)
      in.rgb was clipped at limit (line 8), but should be intact
      reaches final (line 15)

    Checked 2 delivered outputs: 4 problems.

examples/fixed.graph is the same shot, mended. The exit code is 0 if there are no problems, 1 if
there are some, 2 if a file can't be read or understood, and 3 if the report can't be written.

## The graph
Each line is a node, and they may come in any order. `#` starts a comment, in either file.

    plate = Read encoding=logc alpha=opaque
    lin   = Colorspace in=plate from=logc to=linear
    limit = Clamp in=lin disabled
    final = Write in=limit encoding=linear

After its name and its operation, a node gives the inputs and the settings that the table declares
for that operation. `disabled` makes it pass its main input through unchanged.

## The table
Start from [examples/common.table](examples/common.table), and add your own operations.

    encodings linear srgb logc

    operation Colorspace
      inputs in
      settings from to channels=rgb
      expects in.$channels encoding=$from alpha=straight
      produces $channels encoding=$to

An image has the channels `r`, `g`, `b` and `a`. Unless a line says otherwise, each comes from the
same channel of the main input, and keeps its state. Declare a name before you use it.

| Line | Meaning |
|-|-|
| `encodings linear srgb` | The known encodings. Any other name in a graph is an unknown encoding. |
| `operation Over` | The lines that follow describe this operation. |
| `inputs B A mask?` | The first is the main input, and `?` marks an optional one. A source has none. |
| `settings to channels=rgb` | What a node gives, with any defaults. `$to` can stand for any channels or value below. |
| `expects in.rgb PROPERTY=VALUE...` | What these channels of an input have to be. |
| `produces rgb PROPERTY=VALUE...` | What these channels of the result become. |
| `mixes rgb from B A` | The result combines these layers, which have to agree in encoding and alpha. `A` means the same channel of A, and `A.rg` means just those. With one layer, it's a copy. |
| `stacks rgb from B A` | The same, but the result is opaque if any layer is, and not only if all are. |
| `creates a` | These channels are new, and keep nothing of the input's state. |
| `uses mask.a for rgb` | The input steers these channels. Its mismatches reach them, but its state doesn't. |
| `delivers rgba` | These channels are a delivered output. |

| Property | `expects` takes | `produces` takes |
|-|-|-|
| `encoding` | an encoding, or `any` | an encoding, or `unknown` |
| `alpha` | `straight`, `premultiplied`, `opaque` or `any`. Opaque color meets them all. | `straight`, `premultiplied` or `opaque` |
| `highlights` | `intact` or `any` | `clipped`, or `intact`, which doesn't clip and restores nothing |

[NOTES.md](NOTES.md) has the finer rules.

## What's proved and what's tested
The checker turns each node into one step for each channel. These are proved for any such steps:
- A channel is clipped just when its step clips, or a layer that goes into it was clipped. So no
  conversion restores highlights.
- Given the states that arrive at a step, it has a mismatch just when an input isn't what it
  expects or its layers disagree. Unknown encodings and opaque color aren't compared.
- Every mismatch that a delivered output depends on is kept for the report, with exactly those
  outputs, and no other mismatch is.
- The step that's named as the beginning of an encoding or an alpha state did set that state.
- A step that gives a channel an unknown encoding is always kept for the report. One that only
  receives it, and names no unknown encoding itself, never is.
- A disabled node that has a main input passes on that very image, and adds no step or output.

The rest is only tested: reading the files, turning the table's rules into steps, which layer's
encoding and alpha a result inherits, finding the clips to name, choosing a problem's title, and
gathering and wording the report. Whole reports are compared with an independent model's on
generated graphs, and damaged files are tried. A script checks a graph of 100,000 nodes, which takes
about half a second.
