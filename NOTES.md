# Notes

## Open questions
- **What if nobody may read a host's pick?** SPEC.md keeps the pick, and also holds readers to what they've accepted. The pick stays, with no reader and a warning. The same goes when the host named a reader who hasn't accepted it: nobody else is put in their place.
- **What if a theme has too few passages?** Passages with no theme fill the rest, and then the program is left short, with a warning. One that's meant for other themes is never added, since a prayer for the departed shouldn't turn up by chance.
- **Is a translation the same passage?** It's taken to be, so a program never has one passage in two languages, and hearing it in one counts for all.

## Rules that must always hold
1. Every passage is printed whole, exactly as we supplied it, and with its source.
2. I'm only asked to read in a language, and at a length, that I've accepted.
3. No passage appears twice in one program.
4. My picks as host are all in the program, in my order, however long they take.
5. What's added suits the Feast's theme, languages and readers, and never makes it run over.
6. Other things being equal, we hear the passage that has rested longest.
7. Writing the programs never destroys a file of ours.
