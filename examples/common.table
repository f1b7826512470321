# A starting table, for a pipeline that works in linear light. README.md explains each kind of line.

encodings linear srgb rec709 logc acescct

# An image from a file. Say alpha=opaque for a plate that has no transparency.
operation Read
  settings alpha encoding=unknown highlights=intact
  produces rgb encoding=$encoding alpha=$alpha highlights=$highlights
  produces a encoding=linear

# A delivered output. Say highlights=any for a preview that's allowed to clip.
operation Write
  inputs in
  settings encoding alpha=premultiplied highlights=intact channels=rgba
  expects in.rgb encoding=$encoding alpha=$alpha highlights=$highlights
  expects in.a encoding=linear
  delivers $channels

operation Colorspace
  inputs in
  settings from to channels=rgb
  expects in.$channels encoding=$from alpha=straight
  produces $channels encoding=$to

operation Premult
  inputs in
  uses in.a for rgb
  expects in.rgb alpha=straight
  expects in.a encoding=linear
  produces rgb alpha=premultiplied
  keeps opaque

operation Unpremult
  inputs in
  uses in.a for rgb
  expects in.rgb alpha=premultiplied
  expects in.a encoding=linear
  produces rgb alpha=straight
  keeps opaque

# Say highlights=clipped if its white clamp is on.
operation Grade
  inputs in mask?
  settings channels=rgb highlights=intact
  uses mask.a for $channels
  expects in.$channels encoding=linear alpha=straight
  expects mask.a encoding=linear
  produces $channels highlights=$highlights
  fades $channels

operation Saturation
  inputs in
  mixes rgb from in.rgb
  expects in.rgb encoding=linear

operation Clamp
  inputs in
  settings channels=rgb
  produces $channels highlights=clipped

operation Blur
  inputs in
  expects in.rgba encoding=linear alpha=premultiplied

operation Glow
  inputs in
  expects in.rgb encoding=linear alpha=premultiplied highlights=intact

# Makes a matte from the color, which is left unmultiplied.
operation Keyer
  inputs in
  creates a
  uses in.rgb for a
  expects in.rgb encoding=linear alpha=straight
  produces rgb alpha=straight
  produces a encoding=linear

# Gives B one of A's channels as its alpha.
operation CopyAlpha
  inputs B A
  settings from=a
  mixes a from A.$from
  expects B.rgb alpha=straight
  produces rgb alpha=straight

operation Shuffle
  inputs in
  settings r=r g=g b=b
  mixes r from in.$r
  mixes g from in.$g
  mixes b from in.$b

# Lays A over B.
operation Over
  inputs B A mask?
  stacks rgba from B A
  uses A.a for rgb
  uses mask.a for rgba
  expects B.rgba encoding=linear alpha=premultiplied
  expects A.rgba encoding=linear alpha=premultiplied
  expects mask.a encoding=linear

operation Dissolve
  inputs B A
  mixes rgba from B A
