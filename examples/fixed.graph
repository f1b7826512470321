# broken.graph, with its mistakes mended.
plate    = Read encoding=logc alpha=opaque
ship     = Read encoding=linear alpha=premultiplied
logo     = Read encoding=srgb alpha=premultiplied
smoke    = Read encoding=linear alpha=premultiplied

divided  = Unpremult in=logo
matched  = Colorspace in=divided from=srgb to=linear
badge    = Premult in=matched

decoded  = Colorspace in=plate from=logc to=linear
limit    = Clamp in=decoded disabled
soften   = Blur in=ship disabled
flying   = Over B=limit A=soften
smoky    = Over B=flying A=smoke
branded  = Over B=smoky A=badge

final    = Write in=branded encoding=linear
display  = Colorspace in=smoky from=linear to=srgb
preview  = Write in=display encoding=srgb highlights=any
