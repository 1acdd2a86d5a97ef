# An Inglenook with the most wagons that a yard can have: make up a train of nine from fourteen.
# It has billions of arrangements, which is too many to survey.

track lead 5    # the engine and four wagons
track main 9
track north 4
track south 3
track dock 2
switch lead | main north south dock

wagon box
wagon brake
wagon cement
wagon coal count 3
wagon flat
wagon grain
wagon hopper
wagon milk
wagon stock
wagon tank
wagon timber
wagon van

bar engine from dock
bar tank from dock

home lead

start lead: engine
start main: hopper van coal coal milk grain stock timber brake
start north: tank coal cement flat
start south: box

goal lead: engine
goal main: box cement coal flat grain milk tank timber brake
