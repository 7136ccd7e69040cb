# Notes

## Open questions
- **May a watching console abort?** The spec says that one console has control, and also that an
  abort must get through. Here a watcher can't abort, but it can take control at any time, with two
  keys, so a console that has frozen can't lock anyone out.
- **Does Hold pause the effects that are running?** Here it doesn't. Pausing a program wouldn't stop
  the fog machine that it has switched on.
- **What if an abort can't be journaled?** Here it goes through anyway, and is written once the disk
  takes writes again. So does a hold. Nothing fires until then.

## Rules that must always hold
1. Nothing fires twice unless I deliberately ask, whether the cause is a crash or a double press.
2. Nothing fires until it's in the journal on disk.
3. A follow-on never fires early or during a hold. After a crash, one that's later than its
   allowance waits for me.
4. A cue that may or may not have happened waits for me, and so do its follow-ons.
5. My abort gets through, even if the effect hangs or floods its output, and its cleanup runs.
6. While my console has control, nobody else can call cues.
7. A rehearsal never runs the show's real commands.
