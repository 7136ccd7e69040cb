# A storm that needs no stage: each effect only prints and sleeps.
show The Tempest

cue 1 House to half
  run echo house lights at 50%; sleep 1

cue 2 Fog
  run echo fog on; sleep 600
  cleanup echo fog off
  limit 20s
  rehearse sleep 5

cue 3 Thunder
  run echo thunder; sleep 4
  rehearse sleep 4

cue 3.1 Lightning
  with 3
  delay 2s
  late 500ms
  run echo flash

cue 3.2 Rain
  after 3
  late 30s
  run echo rain; sleep 8
  cleanup echo rain off

cue 4 Blackout
  delay 3s
  run echo blackout
