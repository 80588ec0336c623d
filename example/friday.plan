# Friday, first set
window: 28:00 to 30:00
gap: 0:20

opener: tempo >= 140 and energy = "high"
second: energy >= "medium" and singer = "Dana"
third: any
slow one: tag = "ballad"
build: tag in ("soul", "funk") and duration < "4:00"
sixth: any
peak: energy = "high"
closer: tag = "singalong"
