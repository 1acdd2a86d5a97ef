# wharf.yard with eight wagons, of which the goal names seven. It has 41 million arrangements.

track lead 260
track dairy 180
track main 270
track loop 180
track stub 190
track quay 180
track shed 180
switch lead dairy | main
switch lead | loop
switch main | stub quay
switch loop | stub shed

engine length 100
wagon coal count 2 length 75
wagon milk length 85
wagon tank length 85
wagon van length 80
wagon fish length 70
wagon flat length 90
wagon brake length 65

bar engine from quay    # the timbers won't bear it
bar tank from shed dairy

home main

goal dairy: milk fish
goal quay: coal coal
goal shed: van flat
goal lead: tank engine
