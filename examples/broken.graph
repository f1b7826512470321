# A rendered ship over a filmed plate, with four mistakes.
plate    = Read encoding=logc alpha=opaque
ship     = Read encoding=linear alpha=premultiplied
logo     = Read encoding=srgb alpha=premultiplied
smoke    = Read alpha=premultiplied

decoded  = Colorspace in=plate from=logc to=linear
limit    = Clamp in=decoded
again    = Colorspace in=limit from=logc to=linear
soften   = Blur in=ship disabled
flying   = Over B=again A=soften
smoky    = Over B=flying A=smoke
branded  = Over B=smoky A=logo

final    = Write in=branded encoding=linear
display  = Colorspace in=smoky from=linear to=srgb
preview  = Write in=display encoding=srgb highlights=any
