# Notes

## Open questions about the spec
None.

## Rules that must always hold
1. Every mismatch that reaches a delivered output is reported, and no other mismatch is.
2. A report names the node where each conflicting state really began.
3. A disabled operation passes its main input through unchanged.
4. Once highlights are clipped, no later conversion counts as restoring them. That goes for a clip
   that's made by converting for display, too, even after the channel is converted back.
5. An unknown encoding is reported once, at its source, and never passes as correct in silence.
6. A graph or a table that can't be understood is refused, and is never called clean.
7. A table is never refused for an `expects` line or an input that some node could read, or that
   could fail some shot.
8. Color never stays opaque through a node that gives it new alpha, unless that node's operation
   produces `alpha=opaque`.
9. If a mask steers a stack or its `a`, only the main input can make a stack with transparent layers
   opaque, even if the mask comes from an opaque image.
10. A `Premult` or an `Unpremult` on opaque color never causes a premultiplication problem.
11. An accept line excuses only what it names. Any other clip or broken expectation that would fail
    the shot without it still does. So does an unknown encoding, and so do layers that differ while
    an uncovered one has neither the first's state nor the expected one.
12. Accept lines hide nothing: with or without them, the same mismatches are listed, with the same
    remarks and outputs.
13. A `display` line changes nothing that's reported about encodings or premultiplication.

## Other rules
### States
- A new channel is unknown, straight and intact, apart from what its operation produces.
- After a mismatch, a node still produces what the table says.
- Combined layers take the alpha state of the first opaque one that covers the rest, or else of the
  first that isn't opaque.
- A state's beginning doesn't move when a node produces the state that the channel already has, or
  copies it from another channel. So after `Shuffle r=a`, the report names the source.
- Channel `a` meets any `alpha` expectation. If it's copied into color, it counts as premultiplied,
  but copying color into `a` never counts as multiplying it.
- Channel `a` is clipped by a conversion for display just as color is, and so is a disabled source's
  missing image.

### Disabled nodes and outputs
- A disabled node needs only its main input. Its other inputs reach nothing, it delivers nothing,
  and the values of its settings aren't checked.
- A disabled source gives no image, and is reported only if a delivered output depends on it. All
  four of its channels count as opaque. Its `a` stays so as if every operation said `keeps opaque`:
  until it's faded, created, taken from color, or mixed with an `a` that isn't opaque.
- A node that delivers passes its main input on unchanged, so its own mismatches reach only itself,
  and any new alpha is only in the copy that it delivers.
- Nothing is checked in the image that a disabled or delivering node hands on, so that doesn't count
  as reading a channel.

### The report
- A mismatch is reported at every node whose expectation it breaks. Clipping is a problem only where
  something expects intact highlights, and then every clip on the way there is named.
- A node has at most one problem each for unknown encodings, encoding, alpha and highlights, in that
  order. Nodes are listed in the order of the graph's lines.
- A conversion counts as repeated if its input isn't what it expects, and is already what it
  produces.
- A channel of unknown encoding causes no mismatch of encodings further on.
- Expecting or producing an encoding that the table doesn't list is reported as an unknown encoding
  at that node, unless the channel arrives with that same name.
- Each count in the last line has commas between its thousands, as in `3,400 accepted`.

### Accept lines
- A line whose first word is `accept` is an accept line, unless its second word is `=`.
- An accept line may repeat an `at` or a `for`, but not its state or its `since`, even unchanged.
- A reason starts after the first word `because`.
- A line that matches a problem isn't stale, even if that problem is only partly covered. One whose
  `for` list names only disabled outputs allows none, so it's stale.
- Layers that aren't covered are compared, with each other and with the first, within each channel
  of the result, and not from one channel to the next. A channel that reaches no output doesn't
  count.
- A layer that's a channel `a` has the very alpha state that's expected of it only if that's
  `premultiplied`, though it meets the others too.

### Reading the files
- Names are case-sensitive, so `sRGB` is unknown to a table that lists `srgb`.
- Lines end with LF or CR LF. Any other line break, and any control character but a tab, is refused,
  even in a comment.
- If two lines of an operation set the same thing, the later one wins, but nothing undoes `clipped`.
  A `mixes` or `stacks` line is skipped if none of its inputs is connected.
- A `display` line among an operation's lines doesn't end that operation.
- A shot with no delivered output is refused. So is a loop, even if it runs through a disabled node.
- A refusal names one mistake, which may not be the earliest in its file.
- An input that's never read is refused at its operation's line, ahead of any `expects` line on it.
  An `expects` line that can't apply is refused at its own line. Both refusals name the input.
