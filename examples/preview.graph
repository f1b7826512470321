render  = Read encoding=linear alpha=opaque
view    = Colorspace in=render from=linear to=srgb
preview = Write in=view encoding=srgb
