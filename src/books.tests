// Books of rules that several modules' tests use.

// On street 2, this can't lose its spires to the wires of trial 12 and stay up. Such journeys are
// rare: if growth changes, search books with no buttresses for "went round".
pub const top_heavy = """
  nave -> tower arch
  arch -> tower
  arch -> tower
  tower -> spire
  tower -> bell
  bell -> bell
  bell -> spire
  """
