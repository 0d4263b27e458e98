# Two parties come back to a base camp, and a runner passes without stopping.
run 4h
range 300
loss 10%
loss 80% from 3h to 3h20m  # a snowstorm

party camp
  radio cook   budget 1% drift 12
  radio medic  budget 1% drift -31
  radio leader budget 1% drift 44
  radio porter budget 1% drift -8
  radio mast   budget 3% drift 3  # it has a solar panel
  at 0s 0 0

party ridge
  radio ana budget 1% drift 40
  radio ben budget 1% drift -45
  radio cat budget 0.5% drift 20
  at 0s 4000 1500
  at 1h30m 30 10

party glacier  # sets out from camp, and comes back in the storm
  radio dev budget 1% drift -22
  radio eli budget 1% drift 35
  at 30m -20 0
  at 1h30m -3000 800
  at 2h10m -3000 800
  at 3h15m -20 0

party runner
  radio fay budget 1% drift 5
  at 2h -2000 -250
  at 2h25m 2000 -250

restart medic at 2h30m for 2m  # a change of battery
restart ben at 2h45m

# These matter only with --watch.
silence 5m
due ridge at 1h45m
due glacier at 3h
roll at 3h5m
