# What sprouts from what. The first three rules are tried first, one in each of the
# first three bumps. After that the seed chooses, so repeat a line to favour it.
#
# The pieces are: tower spire buttress arch chapel pinnacle gargoyle rose bell,
# and the nave, of which there's only one.
nave -> buttress
buttress -> spire
spire -> buttress buttress
spire -> arch gargoyle
buttress -> tower
tower -> arch arch
tower -> buttress chapel
arch -> spire
arch -> buttress chapel
arch -> tower bell
arch -> arch rose
chapel -> pinnacle gargoyle
gargoyle -> gargoyle

# What grows back from the stump, where a bridge or a wire took a piece off.
cut spire -> pinnacle spire pinnacle
cut tower -> arch spire arch
cut arch -> arch arch
cut pinnacle -> pinnacle arch
cut chapel -> tower pinnacle
cut buttress -> arch arch
cut gargoyle -> gargoyle gargoyle
cut rose -> arch rose
cut bell -> arch bell
