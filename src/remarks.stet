// The engineer's feelings. A remark says nothing about the stonework or the street that could be
// false, since it's chosen only by how far the journey has gone and what kind of trial it was.

// One row for each trial, with the choices separated by |.
const after_a_lean: List<Text> = [
  "That should do.|Routine.|A simple matter.",
  "Quite usual.|As anticipated.|Elegant, I think.",
  "This is normal.|Within tolerance.|Nearly there.",
  "Have widened the tolerance.|The principle is sound.|Bishop has not noticed.",
  "Checked my sums. They are lovely.|Bishop asks if it is meant to do that.|Paused for tea.",
  "I am not concerned.|It was in the plans. (Amend plans.)|Told the Dean it is a style.",
  "Slightly concerned.|Bishop has started on the psalms.|More tea.",
  "The slide rule is against me.|Who surveyed this street?|Mother said go into drains.",
  "Do not ask.|I can hear it thinking.|Have stopped looking up.",
  "I stand by this. Not under it.|Bishop says have faith. I have SUMS.|It is FINE.",
  "I went to COLLEGE.|There are pigeons in the calculations.|Tea no longer helps.",
  "WHY IS IT LIKE THIS|Bit through pencil.|I ONLY WANTED IT LEVEL",
  "THE BISHOP IS WAVING AT PEOPLE|I HAVE NAMED THEM ALL|NOBODY TOUCH ANYTHING",
  "NOBODY SNEEZE|FORGIVE ME, EUCLID|I AM PERFECTLY CALM",
]

// The same, for each third of the journey that has anything overhead.
const after_a_pruning: List<Text> = [
  "Had hoped that might help.|Not on my map.|Shall write to the council.",
  "Stone should not do that.|Apologised to the council.|I did say duck.",
  "IT LIKES BEING PRUNED|STOP ENCOURAGING IT|I AM NOT A GARDENER",
]

const after_nothing = "Prayed.|Looked the other way.|Had a biscuit.|Held my breath.|Hummed."

pub type Occasion = lean | pruning | nothing

// `number` is the trial's.
pub fn choices(occasion: Occasion, number: Int) -> List<Text> {
  row: Str = match occasion {
    :lean => after_a_lean[number - 1]
    :pruning => after_a_pruning[if number <= 7 { 0 } else if number <= 10 { 1 } else { 2 }]
    :nothing => after_nothing
  }

  row.split('|').map(remark => "{remark}")
}
