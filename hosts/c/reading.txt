# The Lighthouse

Mother and I went out to the lighthouse on 3 May. There are 112 steps, and you
can't stop for breath, because the people behind you will not wait.

The keeper was a friend of hers. "Every night I light the lamp," he said, "and
every morning I put it out. That is the whole of my knowledge."

# Coming Home

We had tea in the café, and watched the fishing boats come in with the tide. One
was called Niña. I think I would like to go there again when the weather is
warmer, and count the steps on the way down.
