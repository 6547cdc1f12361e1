// The engineer's feelings. A remark says nothing about the stonework or the street that could be
// false, since it's chosen only by how far the journey has gone and what kind of trial it was.
import ./street

// One row for each trial, with the choices separated by |.
const after_a_lean: List<Text> = [
  "That should do.|Routine.|A simple matter.",
  "Quite usual.|As anticipated.|Elegant, I think.",
  "This is normal.|Within tolerance.|Nearly there.",
  "Have widened the tolerance.|The principle is sound.|Bishop has not noticed.",
  "Checked my sums. They are lovely.|Bishop asks if it is meant to do that.|Paused for tea.",
  "I am not concerned.|It was in the plans. (Amend plans.)|Told the Dean it is a style.",
  "Slightly concerned.|Bishop has started on the psalms.|More tea.",
  "The slide rule is against me.|Who surveyed this street?|Mother said go into drains.",
  "Do not ask.|I can hear it thinking.|Have stopped looking up.",
  "I stand by this. Not under it.|Bishop says have faith. I have SUMS.|It is FINE.",
  "I went to COLLEGE.|There are pigeons in the calculations.|Tea no longer helps.",
  "WHY IS IT LIKE THIS|Bit through pencil.|I ONLY WANTED IT LEVEL",
  "THE BISHOP IS WAVING AT PEOPLE|I HAVE NAMED THEM ALL|NOBODY TOUCH ANYTHING",
  "NOBODY SNEEZE|FORGIVE ME, EUCLID|I AM PERFECTLY CALM",
  "THE PLUMB LINE IS LYING|HAVE EATEN THE SLIDE RULE|LEVEL IS A MYTH",
  "I SPEAK FOR THE STONES NOW|THE SUMS ARE DOING ME|WHICH WAY IS DOWN",
  "HAVE EXCOMMUNICATED GRAVITY|TELL MOTHER SHE WAS RIGHT|IT KNOWS MY NAME",
  "WE ARE ENGAGED TO BE MARRIED|I HAVE ORDAINED THE TRACTOR|NEWTON WAS IN ON IT",
  "I CAN TASTE THE ANGLES|HOLY HOLY HOLY WHEELS|THERE WAS NEVER A YARD",
  "I AM THE BUTTRESS|BURY ME AS BALLAST|AMEN AMEN AMEN AMEN",
]

// The same, for each third of a usual journey that has anything overhead.
const after_a_pruning: List<Text> = [
  "Had hoped that might help.|Not on my map.|Shall write to the council.",
  "Stone should not do that.|Apologised to the council.|I did say duck.",
  "IT LIKES BEING PRUNED|STOP ENCOURAGING IT|I AM NOT A GARDENER",
]

const after_nothing = "Prayed.|Looked the other way.|Had a biscuit.|Held my breath.|Hummed."

// One row for each trial past the end of a usual street.
const after_a_late_pruning: List<Text> = [
  "IT FEEDS ON SPITE|I HEARD IT LAUGH",
  "THE COUNCIL IS IN MY TEETH|WHO IS WATERING IT",
  "I HAVE DECLARED WAR ON UP|IT WILL FLOWER IN SPRING",
  "FETCH THE HOLY WEEDKILLER|I FEEL IT IN MY OWN SPIRES",
  "I AM COMING INTO LEAF|WE SHALL ALL BE HEDGE",
  "PRUNE ME NEXT|I AM THE TRUE VINE",
]

const after_nothing_late: List<Text> = [
  "SCREAMED INTO MY HAT|HAVE EATEN THE SAUCER",
  "THE BISCUITS ARE WATCHING|APOLOGISED TO THE ROAD",
  "CONFESSED TO THE TRACTOR|AM HUMMING IN LATIN",
  "I LIVE IN THE TEAPOT NOW|THE PENCIL WRITES ITSELF",
  "THE SQUARES ARE MOVING|HAVE BAPTISED MY BOOTS",
  "I AM LOAD-BEARING|DING DONG DING DONG",
]

pub type Occasion = lean | pruning | nothing

// `number` is the trial's.
pub fn choices(occasion: Occasion, number: Int) -> List<Text> {
  overrun = number - street.usual_length
  row: Str = match occasion {
    :lean => after_a_lean[number - 1]
    :pruning if overrun > 0 => after_a_late_pruning[overrun - 1]
    :nothing if overrun > 0 => after_nothing_late[overrun - 1]
    :pruning => after_a_pruning[if number <= 7 { 0 } else if number <= 10 { 1 } else { 2 }]
    :nothing => after_nothing
  }

  row.split('|').map(remark => "{remark}")
}
