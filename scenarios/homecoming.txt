# Ana walks back to a camp that has two radios.
run 1h
range 300

party camp
  radio cook budget 1%
  radio medic budget 1%
  at 0s 0 0

party ridge
  radio ana budget 1%
  at 0s 2000 0
  at 40m 0 0
