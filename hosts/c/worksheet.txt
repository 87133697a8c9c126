# The Keeper

Answer each question.
| 1. Who kept the light at night, and who lit the lamp at six?
|| a. Tom
|| b. a friend of the old keeper
| 2. Why did the boats stay in?
|| a. fog
|| b. no wind

# Night Watch

| The lamp is lit, the stair is steep,
| The town has gone to sleep.

| The boats are out, the tide is low,
| And round the light will go.
