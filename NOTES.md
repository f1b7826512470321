# Notes

## Open questions about the spec
None.

## Rules that must always hold
1. Every mismatch that reaches a delivered output is reported, and no other mismatch is.
2. A report names the node where each conflicting state really began.
3. A disabled operation passes its main input through unchanged.
4. Once highlights are clipped, no later conversion counts as restoring them. That goes for a clip
   that's made by converting for display, too, even after the channel is converted back.
5. An unknown encoding is reported once, at its source, and never passes as correct in silence.
6. A graph or a table that can't be understood is refused, and is never called clean.
7. Color never stays opaque through a node that gives it new alpha, unless that node's operation
   produces `alpha=opaque`.
8. A table is never refused for an `expects` line or an input that some node could read, or that
   could fail some shot.
9. A `Premult` or an `Unpremult` on opaque color never causes a premultiplication problem.
10. An accept line excuses only what it names. Any other clip or broken expectation that would fail
    the shot without it still does, and so does an unknown encoding.
11. Accept lines hide nothing: with or without them, the same mismatches are listed, with the same
    remarks and outputs.
12. A graph with no accept lines gets the answer that it got before there were any, apart from the
    fixes that the owner has allowed: to fades, masks of `a`, what an output reads, and a disabled
    source's `a`.
13. A `display` line changes nothing that's reported about encodings or premultiplication.
14. Layers that differ are never accepted while an uncovered one has neither the first's state nor
    the expected one.
15. If a mask steers `a`, only the main input can make a stack with transparent layers opaque.

## Other rules
- An unknown encoding that reaches no delivered output is a note, which doesn't fail the check.
- A disabled source gives no image, and is reported only if a delivered output depends on it. All
  four of its channels count as opaque. Its `a` stays so as if every operation said `keeps opaque`:
  until it's faded, created, taken from color, or mixed with an `a` that isn't opaque.
- A shot with no delivered output is refused.
- A state that's copied from another channel began where that channel got it. So after
  `Shuffle r=a`, the report names the source and not the `Shuffle`.
- Layers that are mixed behind a first layer of unknown encoding are unknown too.
- A node has at most one problem each for unknown encodings, encoding, alpha and highlights, in that
  order. Nodes are listed in the order of the graph's lines.
- A conversion counts as repeated if its input isn't what it expects, and is already what it
  produces. Copying color into channel `a` never counts as multiplying it.
- A mismatch is reported at every node whose expectation it breaks. Clipping is a problem only where
  something expects intact highlights, and then every clip on the way there is named.
- After a mismatch, a node still produces what the table says. Layers that are combined take the
  first one's encoding and its beginning, and the alpha of the first that decides their opacity.
- Producing the state that a channel already has doesn't move that state's beginning.
- Names are case-sensitive, so `sRGB` is unknown to a table that lists `srgb`.
- Expecting or producing an encoding that the table doesn't list is reported as an unknown encoding
  at that node, unless the channel arrives with that same name.
- A new channel is unknown, straight and intact, apart from what its operation produces.
- A mask is never assumed to let all of a stack through, even if it comes from an opaque image.
- A stack that leaves out `a` is taken at its word. Unless it's masked, its color is opaque if a
  layer is, even though its `a` is the main input's.
- Channel `a` meets any `alpha` expectation. If it's copied into color, it counts as premultiplied.
- A node that delivers passes its main input on unchanged, so its own mismatches reach only itself,
  and any new alpha is only in the copy that it delivers.
- A disabled node needs only its main input. Its other inputs reach nothing, it delivers nothing,
  and the values of its settings aren't checked.
- If two lines of an operation set the same thing, the later one wins, but nothing undoes `clipped`.
  A `mixes` or `stacks` line is skipped if none of its inputs is connected.
- Lines end with LF or CR LF. Any other line break, and any control character but a tab, is refused,
  even in a comment.
- A refusal names one mistake, which may not be the earliest in its file.
- An input that's never read is refused at its operation's line, ahead of any `expects` line on it.
  An `expects` line that can't apply is refused at its own line. Both refusals name the input.
- Nothing is checked in the image that a disabled or delivering node hands on unchanged, so that
  doesn't count as reading a channel.
- A loop is refused even if it runs through a disabled node.
- A line whose first word is `accept` is an accept line, unless its second word is `=`.
- An accept line may repeat an `at` or a `for`, but not its state or its `since`, even unchanged.
- A reason starts after the first word `because`. Like the rest of a line, it can't have a `#`
  inside a word.
- A `for` list that names only disabled outputs allows none, so its line is stale.
- A line that matches a problem isn't stale, even if that problem is only partly covered.
- Layers that aren't covered are compared, with each other and with the first, within each channel
  of the result, and not from one channel to the next. A channel that reaches no output doesn't
  count.
- A layer that's a channel `a` has the very alpha state that's expected of it only if that's
  `premultiplied`, though it meets the others too.
- Each count in the last line has commas between its thousands, as in `3,400 accepted`.
- Channel `a` is clipped by a conversion for display just as color is, and so is a disabled source's
  missing image.
- A `display` line among an operation's lines doesn't end that operation.
