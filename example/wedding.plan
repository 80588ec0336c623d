# A wedding, with no stop after the first dance
gap: 0:20

[First dance]
window: 2:30 to 3:30
song: title = "At Last"
break: 0:00

[Party]
window: 7:00 to 8:00
opener: tempo >= 140
closer: tag = "singalong"
