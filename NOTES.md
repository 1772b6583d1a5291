# Notes

## Open questions
- **Which checks are "relevant" after a hand-back?** Taken to be those of every step that has
  passed, unless a later step `undoes:` it. An author can forget that line, and going back to "Stop
  the service" is an outage. So the guide names the steps that need repeating, and waits for one
  more Ctrl-G before it repeats them.
- **Is it a retry if the person tried an unrepeatable step first?** Taken to be one. The guide can't
  know what an improvised command did. So the step counts as started once the person runs any
  command while it's the current step, or runs a line that contains one of its commands at any time.

## Rules that must always hold
1. The guide never types while I hold the keyboard, and any key that I press takes it.
2. The guide gets the keyboard back only when I hand it back, and only at the shell's own prompt.
3. A step counts as done only when its check passes or I explicitly override it.
4. An unrepeatable step is never tried again unless I say so, even after a crash.
5. When I hand back, the guide finds out where things stand before it types another command.
6. My departures become suggestions. They never change what the runbook does by themselves.
