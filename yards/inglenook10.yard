# A larger Inglenook: make up a train of six from ten wagons. It has 20 million arrangements.

track lead 5    # the engine and four wagons
track main 6
track upper 4
track lower 4
switch lead | main upper lower

wagon box
wagon brake
wagon coal
wagon flat
wagon grain
wagon hopper
wagon milk
wagon stock
wagon tank
wagon van

home lead

goal lead: engine
goal main: box coal flat hopper van brake
