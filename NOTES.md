# Notes

## Open questions about the spec
- **What is "the original" failure?** A capture holds settings and no output, so the original is what the command does when it's rerun with all of the failing launch. The report shows it, so that she can see it's the one she meant, and `--match` pins it to a text.
- **Has a failure "gone away" if another takes its place?** Here it has, since only the original failure counts. The report says of each blamed difference whether putting it back makes the command work or fail another way.
- **Put back into what?** Into the reproduction: the working launch plus the blamed differences. If the failing launch has a second, separate cause, putting them back there isn't enough, and the report says so.

## Rules that must always hold
1. Every difference that it blames is needed: I'm shown that the failure went away when that one was put back.
2. A trial counts only if it fails the way the original did.
3. If the same settings gave different results, I'm told that the command is flaky, and nothing is blamed.
4. Each variable, limit, umask and ignored signal of a trial comes from one of my two captures, and never from the session that I run the search in.
5. Every trial starts in a fresh copy of my sample folder, ends by its deadline, and leaves no process behind.
6. My secrets don't appear in the report or in the script.
7. The script fails as the trials did.
