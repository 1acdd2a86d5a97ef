# A run-round loop with spurs that face both ways. Lengths are in millimeters.
#
#   dairy ────┐           ┌──── quay
#   lead ───┬─┴── main ───┴─┬── stub
#           └──── loop ───┬─┘
#                         └──── shed

track lead 260
track dairy 180
track main 270
track loop 180
track stub 190
track quay 180
track shed 180
switch lead dairy | main
switch lead | loop
switch main | stub quay
switch loop | stub shed

engine length 100
wagon coal count 2 length 75
wagon milk length 85
wagon tank length 85
wagon van length 80

bar engine from quay    # the timbers won't bear it
bar tank from shed dairy

home main

start main: engine
start dairy: coal van
start quay: milk tank
start shed: coal

goal dairy: milk
goal quay: coal coal
goal shed: van
goal lead: tank engine
