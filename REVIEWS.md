# Reviews

## 2027-01-09, at 65725b1
Three bugs. The first two call a bad shot clean, but need an operation that the user wrote. Each
input below is run with examples/common.table, plus any lines that are shown.

**Tried, with nothing else found:** the 24 given cases; the edges of `display` and accept lines;
nodes named like keywords; reasons in other scripts; BOM, CR LF, Latin-1 and UTF-16; empty, doubled
and swapped files; links, pipes, a folder, a full disk, and a report fed back in; 100,000 stacked
merges, and a loop of 200,000 nodes. I also ran 4,000 random shots of the common operations. Their
reports held up when I reordered the lines, put in a disabled node, added a `display` line, accepted
all that was reported, and took one clip's accept line away again.

### Bug 1: an output's `expects` line on channels that it doesn't deliver is allowed, and never applies
    operation WriteRGB
      inputs in
      expects in.a encoding=linear
      delivers rgb

    p = Read encoding=linear alpha=opaque
    m = Colorspace in=p from=linear to=srgb channels=a
    w = WriteRGB in=m

- **Right:** exit code 2, naming the `expects` line and `in`. README.md refuses an `expects` line on
  channels that the operation can't pass on, mix, stack or use. NOTES.md says that handing the image
  on from a delivering node doesn't count. No graph can ever get this line reported, so its author
  believes in a check that isn't there.
- **Seen:** `Checked 1 delivered output: 0 problems.`, and exit code 0. It's the same with
  `expects in.rgb encoding=linear` and `delivers a`, on an `srgb` plate.

### Bug 2: a stack whose mask steers only `a` passes as opaque
    operation Merge
      inputs B A mask
      stacks rgba from B A
      uses mask.a for a

    ship  = Read encoding=linear alpha=premultiplied
    plate = Read encoding=linear alpha=opaque
    m     = Merge B=ship A=plate mask=ship
    again = Premult in=m
    w     = Write in=again encoding=linear

- **Right:** `multiplied or divided by alpha twice at again`, and exit code 1, as with `for rgba` or
  `for rgb`. Where the mask holds the plate back, `a` is the ship's, and is less than 1. README.md
  and NOTES.md say that only an opaque main input makes a masked stack opaque. This isn't their
  exception for a stack that leaves out `a`, since it stacks `a`, as README.md advises.
- **Seen:** `Checked 1 delivered output: 0 problems.`, and exit code 0.

### Bug 3 (minor): after a disabled source, a false alarm blames a node that changed nothing
    p    = Read disabled
    soft = Blur in=p
    s    = Shuffle in=soft r=a
    g    = Grade in=s
    w    = Write in=g encoding=linear

- **Right:** one problem, the missing image at `p`, as when `soft` is disabled or is a `Premult`.
  NOTES.md says that all four of that image's channels count as opaque, and README.md that a channel
  keeps its state unless a line says otherwise. `Blur` produces nothing, so no state began there.
- **Seen:** a second problem, `wrong premultiplication at g`, with
  `in.r is premultiplied since soft (line 2), but should be straight`. The shot fails either way.

### For the owner to decide
I tried each of these. They follow the written rules, but could hurt a user.

These let a doubtful shot pass:
- **Accepting one plate can excuse another.** Dissolve two `logc` plates, `a` and `b`, into a linear
  `Write`. `accept encoding=logc since=a at=w` passes the shot, and the report never names `b`.
- **Accepting the good layer excuses the bad one.** Dissolve a linear `a` and a `logc` `b` at `m`.
  `accept encoding=linear since=a at=m` passes the shot, and the log plate is delivered as linear.
- **A stack that leaves out `a`.** With `stacks rgb from B A` and an opaque A, two `Premult`s pass.
- **Fading premultiplied color's alpha.** `Grade channels=a` on a premultiplied image is clean,
  though its color no longer goes with its alpha.
- **An output that converts for display itself.** With `display srgb`, an operation that expects
  `highlights=intact`, produces `encoding=srgb` and delivers is clean. A `Colorspace` and a `Write`
  that do the same job fail.

These fail a shot that may be fine:
- **A round trip stays clipped.** With `display srgb`, linear to `srgb` to linear fails. That's the
  open question in NOTES.md. I read SPEC.md the same way.
- **An sRGB card has no highlights to lose,** yet reading it, converting it to linear and back, and
  writing it gives `highlights lost`.
- **An opaque plate's alpha, copied into color,** counts as premultiplied. So a `Grade` after
  `Shuffle r=a g=a b=a` is reported, and the report says that the state began at the opaque `Read`.

And two smaller things:
- A reason ends at ` #` without warning: `because see note #12 from the client` prints `see note`.
- Time grows with nodes times clipped outputs, as README.md says. 5,000 nodes with 100 of them took
  0.1 s, 20,000 with 500 took 1.3 s, and 100,000 with 2,000 took 44 s.

## 2027-01-09, second review, at bb17f1d
No new bug. The three above are still there. As before, each input is run with
examples/common.table, plus any lines that are shown.

**Tried, where the first review didn't look:**
- 6,000 random shots of generated operations, some of which deliver, and up to three `Write`s
  each. Reports held up when I turned a table's words into `$settings`, moved its `fades` and
  `keeps opaque` lines, put an operation that does nothing before every input, put a second copy of
  the shot in the file, and checked each output alone.
- Random accept lines on those shots, with `at` and `for` lists, judged from the printed report
  alone. The reasons, the stale lines and the verdicts agreed. I left out a verdict that turned on
  which channel each differing layer went into.
- The command line: `-`, `--`, too many files, odd file names, `..` through a link, and closed
  streams. Inputs and encodings named like keywords, the names given for a loop, and two files
  joined with a BOM between them.
- broken.graph, and its table, cut short at every byte. None of those passed.
- Size: 8,000 outputs with a `for` line each, 50,000 accepted clips in one problem, 50,000 nodes that
  each read their input twice, a table of 50,000 operations, and merges of 1,000 layers. None took
  much over a second.

### For the owner to decide
I tried each of these. They follow the written rules, but could hurt a user.

These let a doubtful shot pass:
- **`from=any` hides a double conversion.** A `logc` plate, two `Colorspace from=any to=linear` in a
  row and a linear `Write` give 0 problems. Unlike an accept line, it leaves no trace in the report.
- **The common `Dissolve` expects nothing.** Two straight images, dissolved and then multiplied, are
  clean, though color from transparent pixels bleeds in. `Blur` and `Over` would report them.
- **An output that attaches a matte itself.** With `mixes a from matte`,
  `expects in.rgb alpha=premultiplied` and `delivers rgba`, an opaque plate is delivered with a matte
  that it was never multiplied by. The same job in two nodes fails.
- **An output's input that feeds nothing it delivers.** With `inputs in m`, `mixes a from m.r` and
  `delivers rgb`, the table is allowed, and nothing on `m` can ever fail the shot. README.md doesn't
  list this refusal, but it's so like bug 1 that the two are best settled together.
- **A stack that takes `a` from one layer.** With `stacks rgb from B A` and `mixes a from A`, an
  opaque B and a transparent A come out opaque, and two `Premult`s pass. README.md's example is only
  of a stack with no line for `a`.
- **A masked conversion counts as complete.** With `uses mask.a for rgb` and
  `produces rgb encoding=logc`, a linear plate passes as `logc`, even where the mask held it back.
- **Commenting out only an `operation` line** gives its rules to the operation above. Add
  `# operation Constant` and `produces rgba encoding=linear` at the table's end, and `Dissolve` now
  passes `logc` plates as linear.

These fail a shot that may be fine, or point at the wrong place:
- **A clip that's wholly hidden.** A clamped B under an opaque A, with no mask, gives
  `highlights lost`, though none of B shows.
- **One unknown name, reported twice.** Dissolve a linear B with an `aces` A, and follow it with
  `Colorspace from=aces to=linear`. Both the `Read` and the `Colorspace` are reported. With B and A
  swapped, only the `Read` is.
- **`produces rgb encoding=any` and `expects in.rgb encoding=unknown` aren't refused,** though
  README.md gives each word only to the other kind of line, and `produces rgb alpha=any` is. The node
  that uses the operation is reported for an unknown encoding, and the table's line isn't named.
