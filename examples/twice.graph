plate   = Read encoding=logc alpha=opaque
decoded = Colorspace in=plate from=logc to=linear
soften  = Blur in=decoded
again   = Colorspace in=soften from=logc to=linear
final   = Write in=again encoding=linear
