# Reviews

## 2027-01-09, at 65725b1
Three bugs. The first two call a bad shot clean, but need an operation that the user wrote. Each
input below is run with examples/common.table, plus any lines that are shown.

**Tried, with nothing else found:** the 24 given cases; the edges of `display` and accept lines;
nodes named like keywords; reasons in other scripts; BOM, CR LF, Latin-1 and UTF-16; empty, doubled
and swapped files; links, pipes, a folder, a full disk, and a report fed back in; 100,000 stacked
merges, and a loop of 200,000 nodes. I also ran 4,000 random shots of the common operations. Their
reports held up when I reordered the lines, put in a disabled node, added a `display` line, accepted
all that was reported, and took one clip's accept line away again.

### Bug 1: an output's `expects` line on channels that it doesn't deliver is allowed, and never applies
    operation WriteRGB
      inputs in
      expects in.a encoding=linear
      delivers rgb

    p = Read encoding=linear alpha=opaque
    m = Colorspace in=p from=linear to=srgb channels=a
    w = WriteRGB in=m

- **Right:** exit code 2, naming the `expects` line and `in`. README.md refuses an `expects` line on
  channels that the operation can't pass on, mix, stack or use. NOTES.md says that handing the image
  on from a delivering node doesn't count. No graph can ever get this line reported, so its author
  believes in a check that isn't there.
- **Seen:** `Checked 1 delivered output: 0 problems.`, and exit code 0. It's the same with
  `expects in.rgb encoding=linear` and `delivers a`, on an `srgb` plate.

### Bug 2: a stack whose mask steers only `a` passes as opaque
    operation Merge
      inputs B A mask
      stacks rgba from B A
      uses mask.a for a

    ship  = Read encoding=linear alpha=premultiplied
    plate = Read encoding=linear alpha=opaque
    m     = Merge B=ship A=plate mask=ship
    again = Premult in=m
    w     = Write in=again encoding=linear

- **Right:** `multiplied or divided by alpha twice at again`, and exit code 1, as with `for rgba` or
  `for rgb`. Where the mask holds the plate back, `a` is the ship's, and is less than 1. README.md
  and NOTES.md say that only an opaque main input makes a masked stack opaque. This isn't their
  exception for a stack that leaves out `a`, since it stacks `a`, as README.md advises.
- **Seen:** `Checked 1 delivered output: 0 problems.`, and exit code 0.

### Bug 3 (minor): after a disabled source, a false alarm blames a node that changed nothing
    p    = Read disabled
    soft = Blur in=p
    s    = Shuffle in=soft r=a
    g    = Grade in=s
    w    = Write in=g encoding=linear

- **Right:** one problem, the missing image at `p`, as when `soft` is disabled or is a `Premult`.
  NOTES.md says that all four of that image's channels count as opaque, and README.md that a channel
  keeps its state unless a line says otherwise. `Blur` produces nothing, so no state began there.
- **Seen:** a second problem, `wrong premultiplication at g`, with
  `in.r is premultiplied since soft (line 2), but should be straight`. The shot fails either way.

### For the owner to decide
I tried each of these. They follow the written rules, but could hurt a user.

These let a doubtful shot pass:
- **Accepting one plate can excuse another.** Dissolve two `logc` plates, `a` and `b`, into a linear
  `Write`. `accept encoding=logc since=a at=w` passes the shot, and the report never names `b`.
- **Accepting the good layer excuses the bad one.** Dissolve a linear `a` and a `logc` `b` at `m`.
  `accept encoding=linear since=a at=m` passes the shot, and the log plate is delivered as linear.
- **A stack that leaves out `a`.** With `stacks rgb from B A` and an opaque A, two `Premult`s pass.
- **Fading premultiplied color's alpha.** `Grade channels=a` on a premultiplied image is clean,
  though its color no longer goes with its alpha.
- **An output that converts for display itself.** With `display srgb`, an operation that expects
  `highlights=intact`, produces `encoding=srgb` and delivers is clean. A `Colorspace` and a `Write`
  that do the same job fail.

These fail a shot that may be fine:
- **A round trip stays clipped.** With `display srgb`, linear to `srgb` to linear fails. That's the
  open question in NOTES.md. I read SPEC.md the same way.
- **An sRGB card has no highlights to lose,** yet reading it, converting it to linear and back, and
  writing it gives `highlights lost`.
- **An opaque plate's alpha, copied into color,** counts as premultiplied. So a `Grade` after
  `Shuffle r=a g=a b=a` is reported, and the report says that the state began at the opaque `Read`.

And two smaller things:
- A reason ends at ` #` without warning: `because see note #12 from the client` prints `see note`.
- Time grows with nodes times clipped outputs, as README.md says. 5,000 nodes with 100 of them took
  0.1 s, 20,000 with 500 took 1.3 s, and 100,000 with 2,000 took 44 s.
