plate   = Read encoding=logc alpha=opaque
look    = Grade in=plate
decoded = Colorspace in=look from=logc to=linear
final   = Write in=decoded encoding=linear
accept encoding=logc since=plate at=look because the look was built in log
accept highlights=clipped since=plate because the first scan was clipped
