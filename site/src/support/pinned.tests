// What players' saves and links already hold, which has to go on working.

// A tuned organ for each tune, from its heap 999999, as the first version of the page wrote it in
// saves and links.
pub const old_trucks: List<(Text, Text, Text)> = [
  ("buns", "Hot Cross Buns", "SPUR.DRAWN.SHEAR"),
  ("lamb", "Mary Had a Little Lamb", "RURAL.BOOTH.NUDGE.FOLK"),
  ("joy", "Ode to Joy", "SKETCH.OFTEN.MIDDLE.SCARF.BROAD"),
  ("fifth", "Beethoven's Fifth", "NOTICE.REDUCE.VILLA.RIGID.SIT"),
  ("star", "Twinkle, Twinkle, Little Star", "SQUID.PAINT.LEGEND.BECOME.OATH.BOIL"),
  ("grace", "Amazing Grace", "STUMBLE.COWBOY.RUBBER.TRAY.THICK.TUG"),
  ("jacques", "Frère Jacques", "SPRINT.YEAST.OFTEN.SKIP.LENT.SIT.FIRE"),
  ("birthday", "Happy Birthday", "RURAL.ATTACK.SONG.YANK.SIT.KIND.FOAM.CLAM"),
  ("king", "In the Hall of the Mountain King", "SWIM.KNOT.TUCK.GRAPE.GENIE.PIT.GOLD.HIP.ELK"),
]
