# The classic Inglenook: make up a train of five from eight wagons.
#
#   lead ──┬──── main
#          ├── upper
#          └── lower

track lead 4    # the engine and three wagons
track main 5
track upper 3
track lower 3
switch lead | main upper lower

wagon box
wagon coal
wagon flat
wagon hopper
wagon milk
wagon stock
wagon tank
wagon van

home lead

start lead: engine
start main: van tank stock milk hopper
start upper: flat coal box

goal lead: engine
goal main: box coal flat hopper van
