# Saturday, two sets
window: 45:00 to 50:00
gap: 0:20
break: 20:00

[Early]
window: 13:00 to 15:00
opener: tempo >= 140
second: singer = "Dana"
slow one: tag = "ballad"
closer: tag = "singalong"

[Late]
window: 11:00 to 13:00
gap: 0:10
opener: energy = "high"
slow one: tag = "ballad"
closer: tag = "singalong"
